// Messages from followers, which only the runner reads.
import calls
import server/backend { Tx, User }
import server/private_rows { Private }
import /share/race_time { RaceTime }
import ./access
import ./account
import ./model/cheer { Cheer, CheerText }
import ./state { State }

// For each follower in each race.
const max_cheers = 200

pub data ReceivedCheer {
  key id: Text,
  sender: Text,
  sender_address: Text,
  text: Text,
  sent_at: RaceTime,
}

// The latest comes first.
export query list(user: User, db: State, race_id: Text) -> List<ReceivedCheer> {
  runner = access.runner(db, user, race_id)
  runner.cheers(db).sorted_by(row => -row.cheer.sent_at.ms()).map(row => ReceivedCheer {
    id: row.id,
    sender: account.name_of(db, row.sender_id),
    sender_address: account.address_of(db, row.sender_id),
    text: row.cheer.text,
    sent_at: runner.race.clock(row.cheer.sent_at),
  })
}

export mutation send(user: User, edit db: State, edit tx: Tx, race_id: Text, text: CheerText) {
  access.follower(db, user, race_id, tx.now).check_current()
  if db.cheers.count_under((race_id, user.id)) >= max_cheers {
    fail calls.invalid("You've sent {max_cheers} cheers, which is as many as one person can.")
  }

  id = state.new_id(edit tx)
  db.cheers.insert((race_id, user.id, id), Private(race_id, Cheer { text, sent_at: tx.now }))
}
