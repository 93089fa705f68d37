// People who have the same name, whom the runner tells apart by their addresses.
import calls { Seen }
import test_tabs { BrowserTab, css }
import server/scenarios { wait }
import /share/course { Name }
import ./account { joined }
import ./cheers
import ./helpers { LongRace, address_of, column, hide, log_time, new_race, terms_for }
import ./main { play }
import ./passes

with scenarios, test_tabs

test "two passes with one name have their own boxes, and a stretch says which it's open to" {
  play(() => {
    race = LongRace()
    _ = race.ann.send(Server.passes.give(race.id, address_of("di"), terms_for("mum", :sponsor)))
    everyone: List<Text> = ["bo bo@example.com", "mum di@example.com", "mum mum@example.com"]
    tab = race.anns_screen("private")
    tab.click("Mark a stretch")
    expect tab.texts(css("dialog fieldset label")) == everyone
    tab.click("mum mum@example.com")
    tab.click("Keep it private")

    when = "Mon 1 Mar 2027, 16:00 to 18:00"
    expect tab.texts(css(".stretches small")) == ["Hidden from everyone but mum (mum@example.com)"]
    expect tab.texts(css(".combined dt")) == everyone
    expect tab.texts(css(".combined dd")) == [when, when, "Nothing is hidden"]

    tab.click("Edit {when}")
    expect everyone.map(it => tab.is_checked(it)) == [false, false, true]
  })
}

test "a cheer and a time show Ann the account's address, even once its pass has gone" {
  play(() => {
    (race, di) = (LongRace(), joined("di", called: "ann"))
    _ = race.ann.send(Server.passes.give(race.id, address_of("di"), terms_for("Acme", :sponsor)))
    mums_tab = race.mum.screen()
    di.send(Server.cheers.send(race.id, "Go on!"))
    _ = race.bo.log(1, "01 09:40")
    if each(false, true) {
      for given in race.ann.send(Server.passes.list(race.id)) {
        if given.terms.kind is :family { continue }
        race.ann.send(Server.passes.take_back(race.id, given.id, Seen.of(given.terms)))
      }
    }

    expect race.anns_screen("cheers").texts(css(".cheer :is(h3, small)"))
      == ["ann", "di@example.com", "Mon 1 Mar, 16:00"]
    expect column(race.anns_screen("log"), ".entries", "Logged by") == ["bo bo@example.com"]

    wait(2s)
    mums_tab.reload()
    received = mums_tab.received_text()
    expect received.contains("T09:40") and not received.contains("@example.com")
  })
}

// Names that are the same, or that pass for someone else's address.
table Alias | text: Name {
  mum       | "Mum"
  runner    | "ann"
  address   | "bo@example.com"
  in_full   | "Mum (mum@example.com)"
  arabic    | "أمي"
}

// The last has nowhere to break, and is as long as the part before an @ can be.
const mailboxes: List<Text> = ["cy", "di", "w".repeat(64)]

// Returns Ann's screens for her stretches, her cheers and her log. Each of the three holds a crew
// pass, has cheered and has logged a time, the first of them last.
fn screens_with(aliases: [(Alias, Alias)]) -> (BrowserTab, BrowserTab, BrowserTab) {
  ann = joined("ann")
  race_id = new_race(ann)
  var pass_ids = List<Text>()
  for i, (on_pass, on_account) in reverse aliases {
    terms = terms_for(on_pass.text, :crew)
    pass_ids.push(ann.send(Server.passes.give(race_id, address_of(mailboxes[i]), terms)))
    holder = joined(mailboxes[i], called: on_account.text)
    holder.send(Server.cheers.send(race_id, "Go on!"))
    _ = log_time(holder, race_id, 1, "01 0{3 - i}:00")
  }

  _ = hide(ann, race_id, "01 01:00", "01 02:00", pass_ids)
  (
    ann.open_tab("/races/{race_id}/private"),
    ann.open_tab("/races/{race_id}/cheers"),
    ann.open_tab("/races/{race_id}/log"),
  )
}

test "whatever people are called, each is shown with their own address" (
  aliases: [(Alias, Alias); 3],
) {
  set_time_limit(2m)
  play(() => {
    (stretches, cheered, log) = screens_with(aliases)
    stretches.click("Mark a stretch")
    for i, (on_pass, on_account) in aliases {
      address = "{mailboxes[i]}@example.com"
      expect stretches.has_text(css(".stretches small"), "{on_pass.text} ({address})")
      for place in ["dialog fieldset label", ".combined dt"] {
        expect stretches.texts(css(place)).count(it => it == "{on_pass.text} {address}") == 1
      }

      expect cheered.texts(css(".cheer .holder"))[i].contains("{on_account.text} {address}")
      expect column(log, ".entries", "Logged by")[i] == "{on_account.text} {address}"
    }
  })
}

test "the longest address is shown whole on a phone" {
  set_time_limit(2m)
  play(() => {
    (stretches, cheered, log) = screens_with([(:mum, :mum), (:mum, :mum), (:in_full, :in_full)])
    width = each(320, 800)
    for tab in [stretches, cheered, log] {
      tab.resize(width, 800)
      expect not tab.overflows_horizontally(css("html, .card, .card :is(small, dt, td)"))
    }

    stretches.click("Mark a stretch")
    expect not stretches.overflows_horizontally(css("dialog, dialog :is(fieldset, small)"))
  })
}
