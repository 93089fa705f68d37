// A new pass is an offer until its holder follows the race.
import calls { Edit, Seen }
import tasks
import test_tabs { BrowserTab, css }
import server/scenarios { TestClient, wait }
import /share/race_time { march }
import ./account { joined }
import ./following
import ./helpers { LongRace, figures, follow, give_pass, log_time, new_race, terms_for }
import ./main { play }
import ./model/pass { Terms }
import ./passes

with scenarios, test_tabs

// Starts a 30 km race at 06:00, on a clock that reads 12:00 as a scene begins, and logs 10 km.
fn start_race(runner: TestClient, name: Str = "Dunes") -> Text {
  race_id = new_race(runner, name, start: "01 06:00", km: 30.0, utc_offset: 3 * 60)
  _ = log_time(runner, race_id, 1, "01 07:40")
  race_id
}

// Changes the race's only pass.
fn change_terms(runner: TestClient, race_id: Str, make_edit: fn(edit Terms)) {
  given = copy runner.send(Server.passes.list(race_id))[0]
  var changed = copy given.terms
  make_edit(edit changed)
  _ = runner.send(Server.passes.change(race_id, given.id, Edit.of(given.terms, changed)))
}

// Whether an open first screen comes to show that many cards and offers.
fn shows(tab: BrowserTab, cards: Int, offers: Int) -> Bool {
  wait(2s)
  tab.count(css(".race-card")) == cards and tab.count(css(".offer")) == offers
}

test "Mum can tell Ann's race from a stranger's of the same name, and he can't force his on her" {
  play(() => {
    (zed, ann) = (joined("zed", called: "Ann"), joined("ann", called: "Ann"))
    (zeds_id, anns_id) = (start_race(zed), start_race(ann))
    _ = give_pass(zed, zeds_id, "mum", :family)
    _ = give_pass(ann, anns_id, "mum", :family)

    tab = joined("mum").open_tab("/")
    expect tab.count(css(".race-card")) == 0
    expect tab.texts(css(".offer .address")) == ["ann@example.com", "zed@example.com"]
    expect tab.texts(css(".offer :is(h3, .runner)")) == ["Dunes", "From Ann", "Dunes", "From Ann"]
    expect not tab.screen().contains("km") and not tab.received_text().contains("07:40")

    tab.double_click("Follow Dunes from ann@example.com")
    expect tab.count(css(".race-card")) == 1 and tab.is_visible("10 km by Mon 1 Mar, 07:40")
    expect tab.attribute(css(".race-card"), "href") == "/follow/{anns_id}"
    expect tab.texts(css(".offer .address")) == ["zed@example.com"]

    tab.click("Hand back Dunes from zed@example.com")
    tab.click("Hand it back")
    expect shows(tab, cards: 1, offers: 0)
    _ = give_pass(zed, zeds_id, "mum", :family)
    change_terms(zed, zeds_id, terms => { terms.delay = 30 })
    expect shows(tab, cards: 1, offers: 1)
  })
}

test "offers are in order of the runner's address, and then the race's name" {
  play(() => {
    (bo, ann) = (joined("Bo", called: "Abe"), joined("ann", called: "Zoe"))
    _ = give_pass(bo, start_race(bo, "Atlas"), "mum", :family)
    for name in ["Oasis", "dunes", "Zagora", "Erg"] {
      _ = give_pass(ann, start_race(ann, name), "mum", :family)
    }

    tab = joined("mum").open_tab("/")
    expect tab.texts(css(".offer h3")) == ["dunes", "Erg", "Oasis", "Zagora", "Atlas"]
  })
}

test "crew open the invitation and log without following, and following changes only the card" {
  play(() => {
    (ann, bo) = (joined("ann"), joined("bo"))
    race_id = start_race(ann)
    pass_id = give_pass(ann, race_id, "bo", :crew)
    tab = bo.open_tab("/follow/{race_id}")
    tab.type("Which marker", "Checkpoint 2 (20 km)")
    tab.type("Passed at", "2027-03-01T09:20")
    tab.click("Log the time")
    preview = ann.open_tab("/preview/{race_id}/{pass_id}")
    expect figures(tab) == ["20 km", "Mon 09:20", "10:00 /km", "Mon 11:00"]
    expect figures(preview) == figures(tab)

    home = bo.open_tab("/")
    expect shows(home, cards: 0, offers: 1)
    (race_screen, preview_screen) = (tab.screen(), preview.screen())
    home.click("Follow Dunes from ann@example.com")
    expect shows(home, cards: 1, offers: 0)
    expect tab.screen() == race_screen and preview.screen() == preview_screen
  })
}

test "a pass stays followed when it's changed, and is a new offer when it's given again" {
  play(() => {
    (ann, mum) = (joined("ann"), joined("mum"))
    race_id = start_race(ann)
    pass_id = give_pass(ann, race_id, "mum", :family)
    follow(mum, race_id)
    follow(mum, race_id)
    tab = mum.open_tab("/")
    change_terms(ann, race_id, terms => { terms.delay = 5 * 60 })
    expect shows(tab, cards: 1, offers: 0) and tab.is_visible("No times to show yet")

    if each(true, false) {
      ann.send(Server.passes.take_back(race_id, pass_id, Seen.of(terms_for("mum", :family, 300))))
    } else {
      mum.send(Server.following.hand_back(race_id))
    }

    _ = give_pass(ann, race_id, "mum", :family)
    expect shows(tab, cards: 0, offers: 1)
  })
}

test "an offer is listed until its pass ends, and again once that's extended" {
  play(() => {
    ann = joined("ann")
    race_id = start_race(ann)
    _ = give_pass(ann, race_id, "mum", :family, last_day: 1)
    mum = joined("mum")
    wait(11h + 59m)
    tab = mum.open_tab("/")
    expect shows(tab, cards: 0, offers: 1)
    wait(1m)
    expect shows(tab, cards: 0, offers: 0)
    change_terms(ann, race_id, terms => { terms.last_day = march("03 00:00").date() })
    expect shows(tab, cards: 0, offers: 1)
  })
}

test "with no pass, following a race is refused as if it didn't exist" {
  play(() => {
    (ann, mal) = (joined("ann"), joined("mal"))
    race_id = start_race(ann)
    _ = give_pass(ann, race_id, "mum", :family)
    real = mal.post_call(Server.offers.follow(race_id))
    made_up = mal.post_call(Server.offers.follow("no-such-race"))
    expect real.status() == 404 and made_up.status() == 404 and real.body == made_up.body
  })
}

test "if Mum follows while Ann changes her delay, both are saved" {
  play(() => {
    (ann, mum) = (joined("ann"), joined("mum"))
    race_id = start_race(ann)
    _ = give_pass(ann, race_id, "mum", :family)
    simulate(only: [], () => {
      _ = tasks.map_index(3, i => {
        if i == 0 {
          change_terms(ann, race_id, it => { it.delay = 30 })
        } else {
          follow(mum, race_id)
        }
      })

      expect mum.send(Server.following.all()).size == 1
      expect mum.send(Server.following.one(race_id)).delay == 30
    })
  })
}

test "the empty first screen and the form for a pass say that a race arrives as an offer" {
  play(() => {
    ann = joined("ann")
    tab = ann.open_tab("/")
    expect tab.has_text(css(".welcome"), "Their race will arrive here as an offer")
    tab.visit("/races/{start_race(ann)}/passes")
    tab.click("Give a pass")
    expect tab.has_text(css("dialog form"), "Your race arrives as an offer")
    expect tab.has_text(css("dialog form"), "they'll see the address that you sign in with")
  })
}

test "following from a screen that's out of date gives the card of a pass that has ended" {
  play(() => {
    race = LongRace()
    _ = race.bo.log(1, "01 09:40")
    wait(80h)  // until Friday at 00:00
    tab = race.mum.client.open_tab("/")
    expect shows(tab, cards: 0, offers: 0)
    follow(race.mum.client, race.id)
    expect shows(tab, cards: 1, offers: 0)
    expect tab.texts(css(".race-card .glance")) == ["Your pass ended on Thu 4 Mar 2027."]
  })
}
