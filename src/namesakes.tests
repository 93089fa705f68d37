// People who have the same name, whom the runner tells apart by their addresses.
import calls { Seen }
import test_tabs { css }
import server/scenarios { wait }
import ./account { joined }
import ./cheers
import ./helpers { address_of, log_time, terms_for }
import ./long_race { LongRace }
import ./main { play }
import ./passes

with scenarios, test_tabs

test "two passes with one name have their own boxes, and a stretch says which it's open to" {
  play(() => {
    race = LongRace()
    _ = race.ann.send(Server.passes.give(race.id, address_of("di"), terms_for("mum", :sponsor)))
    everyone: List<Text> = ["bo bo@example.com", "mum di@example.com", "mum mum@example.com"]
    tab = race.anns_screen("private")
    tab.click("Mark a stretch")
    expect tab.texts(css("dialog fieldset label")) == everyone
    tab.click("mum mum@example.com")
    tab.click("Keep it private")

    when = "Mon 1 Mar 2027, 16:00 to 18:00"
    expect tab.texts(css(".stretches small")) == ["Hidden from everyone but mum (mum@example.com)"]
    expect tab.texts(css(".combined dt")) == everyone
    expect tab.texts(css(".combined dd")) == [when, when, "Nothing is hidden"]

    tab.click("Edit {when}")
    expect everyone.map(it => tab.is_checked(it)) == [false, false, true]
  })
}

test "a cheer and a time show Ann the account's address, even once its pass has gone" {
  play(() => {
    (race, di) = (LongRace(), joined("di", called: "ann"))
    _ = race.ann.send(Server.passes.give(race.id, address_of("di"), terms_for("Acme", :sponsor)))
    mums_tab = race.mums_screen()
    di.send(Server.cheers.send(race.id, "Go on!"))
    _ = log_time(race.bo, race.id, 1, "01 09:40")
    if each(false, true) {
      for given in race.ann.send(Server.passes.list(race.id)) {
        if given.terms.kind is :family { continue }
        race.ann.send(Server.passes.take_back(race.id, given.id, Seen.of(given.terms)))
      }
    }

    expect race.anns_screen("cheers").has_text(css(".cheer .holder"), "ann di@example.com")
    expect race.anns_screen("log").texts(css(".entries td:nth-child(4)")) == ["bo bo@example.com"]

    wait(2s)
    mums_tab.reload()
    received = mums_tab.received_text()
    expect received.contains("T09:40") and not received.contains("@example.com")
  })
}
