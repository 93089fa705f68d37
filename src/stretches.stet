// The stretches of time that a runner keeps private.
import calls { Edit, Seen }
import server/backend { Tx, User }
import server/private_rows { Private }
import /share/span { Span }
import ./access { Runner }
import ./model/stretch { Reason, Stretch }
import ./state { State }

const max_stretches = 200

pub data StretchDetails { span: Span, reason: Reason = "", open_to: List<Text> = [] }
pub data OwnStretch { key id: Text, details: StretchDetails }

// What the stretches come to for one pass.
pub data HiddenFrom { key pass_id: Text, name: Text, address: Text, spans: List<Span> }

export query list(user: User, db: State, race_id: Text) -> List<OwnStretch> {
  saved = access.runner(db, user, race_id).stretches(db)
  saved
    .map(row => OwnStretch { id: row.id, details: details_of(row.stretch) })
    .sorted_by(own => own.details.span.from)
}

export query by_pass(user: User, db: State, race_id: Text) -> List<HiddenFrom> {
  runner = access.runner(db, user, race_id)
  given = runner.passes(db)
  spans =
    stretch.hidden_spans(runner.stretches(db).map(it => it.stretch), given.map(it => it.pass.id))
  listed = List.filled_by(given.size, i => HiddenFrom {
    pass_id: given[i].pass.id,
    name: given[i].pass.terms.name,
    address: given[i].address,
    spans: spans[i],
  })

  listed.sorted_by(it => it.name.lower_ascii())
}

// Returns the new stretch's id.
export mutation add(
  user: User,
  edit db: State,
  edit tx: Tx,
  race_id: Text,
  details: StretchDetails,
) -> Text {
  runner = access.runner(db, user, race_id)
  if db.stretches.count_under(race_id) >= max_stretches {
    fail calls.invalid("A race can have up to {max_stretches} private stretches.")
  }

  id = state.new_id(edit tx)
  _ = save(edit db, runner, id, details)
  id
}

export mutation change(
  user: User,
  edit db: State,
  race_id: Text,
  id: Text,
  details: Edit<StretchDetails>,
) -> StretchDetails {
  runner = access.runner(db, user, race_id)
  changed = details.over(details_of(runner.stretch(db, id)))
  save(edit db, runner, id, changed)
}

export mutation remove(
  user: User,
  edit db: State,
  race_id: Text,
  id: Text,
  seen: Seen<StretchDetails>,
) {
  seen.check_unchanged(details_of(access.runner(db, user, race_id).stretch(db, id)))
  db.stretches.remove((race_id, id))
}

// This leaves out any pass that has been taken back, and returns what was saved.
fn save(edit db: State, runner: Runner, id: Str, details: StretchDetails) -> StretchDetails {
  ticked = Set.of(details.open_to)
  open_to = runner.passes(db).map(it => it.pass.id).filter(pass_id => ticked.has(pass_id))
  saved = Stretch { span: details.span, reason: details.reason, open_to }
  db.stretches.put((runner.race_id, id), Private(runner.race_id, saved))
  details_of(saved)
}

fn details_of(saved: Stretch) -> StretchDetails {
  StretchDetails { span: saved.span, reason: saved.reason, open_to: saved.open_to }
}
