// Making camps, on the Course screen.
import test_tabs { css }
import server/scenarios { TestClient, kill, start, wait }
import ./account { joined }
import ./following
import ./helpers { arrival_line, camp_change, follow, give_pass, log_time, set_camp, stage_race }
import ./main { play }
import ./offers
import ./races

with scenarios

fn restarts(runner: TestClient, race_id: Str) -> List<Text> {
  markers = runner.send(Server.races.setup(race_id)).markers
  markers.filter_map(it => it.camp.map(camp => "{it.km} {camp.restart}"))
}

test "she makes a camp, changes a restart and undoes a camp" with test_tabs {
  play(() => {
    (ann, race_id) = stage_race()
    tab = ann.open_tab("/races/{race_id}/course")
    expect tab.has_text(css("form"), "Everyone with a current pass sees your camps and restarts.")
    expect tab.value("Restart from marker 3") == "2027-03-02T08:00"
    tab.click("Camp at marker 1")
    tab.type("Restart from marker 1", "2027-03-01T15:00")
    tab.type("Restart from marker 3", "2027-03-02T06:00")
    tab.click("Camp at marker 6")
    tab.click("Save")
    kill()
    start([])
    expect restarts(ann, race_id) == ["10.0 2027-03-01T15:00", "30.0 2027-03-02T06:00"]
  })
}

test "a course with a camp that can't be is refused, and the message names the camp"
    with test_tabs {
  play(() => {
    (ann, race_id) = stage_race()
    saved = ann.send(Server.races.setup(race_id))
    tab = ann.open_tab("/races/{race_id}/course")
    refusal = match each(1..=7) {
      1 => {
        tab.type("Restart from marker 3", "2027-03-01T08:00")
        "The restart from Checkpoint 3 has to be after the start, on Mon 1 Mar, 08:00."
      }
      2 => {
        tab.type("Restart from marker 6", "2027-03-02T08:00")
        "The restart from Checkpoint 6 has to be later than the one from Checkpoint 3."
      }
      3 => {
        if each(true, false) {
          tab.type("Restart from marker 6", "")
        } else {
          tab.click("Remove marker 6")
          tab.type("Name of marker 6", "Checkpoint 6")
          tab.click("Camp at marker 6")
        }

        "Checkpoint 6 is a camp, so it needs a restart."
      }
      4 => {
        tab.click("Camp at marker 9")
        tab.type("Restart from marker 9", "2027-03-04T07:00")
        "Finish is the farthest marker, so it's the finish and can't be a camp."
      }
      5 => {
        for number in reverse 7..=9 { tab.click("Remove marker {number}") }
        "Checkpoint 6 is the farthest marker, so it's the finish and can't be a camp."
      }
      6 => {
        tab.type("Start", "2027-03-02T08:00")
        "The restart from Checkpoint 3 has to be after the start, on Tue 2 Mar, 08:00."
      }
      else => {
        tab.type("Distance of marker 3", "65")
        "The restart from Checkpoint 3 has to be later than the one from Checkpoint 6."
      }
    }

    tab.click("Save")
    expect tab.has_text(css("form"), refusal)
    expect ann.send(Server.races.setup(race_id)) == saved
  })
}

test "the server refuses a camp with no restart too" {
  play(() => {
    (ann, race_id) = stage_race()
    seen = ann.send(Server.races.setup(race_id))
    sound = camp_change(ann, race_id, 1, "01 15:00")
    body = sound.body.replace(`"restart":"2027-03-01T15:00"`, each("", `"restart":null`))
    expect ann.post("/_calls/races/change", body).status() == 400
    expect ann.send(Server.races.setup(race_id)) == seen
    expect ann.post("/_calls/races/change", sound.body).status() == 200
  })
}

test "the crew can't make, change or undo a camp" {
  play(() => {
    ((ann, race_id), bo) = (stage_race(), joined("bo"))
    _ = give_pass(ann, race_id, "bo", :crew, last_day: 4)
    seen = ann.send(Server.races.setup(race_id))
    (marker_id, restart) = each((1, some("01 15:00")), (3, some("02 06:00")), (3, none))
    expect bo.post_call(camp_change(ann, race_id, marker_id, restart)).status() == 404
    expect ann.send(Server.races.setup(race_id)) == seen
  })
}

test "both forms ask for the arrival at a camp, for as long as the race has one" with test_tabs {
  play(() => {
    ((ann, race_id), bo) = (stage_race(), joined("bo"))
    _ = give_pass(ann, race_id, "bo", :crew, last_day: 4)
    tabs = [ann.open_tab("/races/{race_id}/log"), bo.open_tab("/follow/{race_id}")]
    for camp_id in [3, 6] {
      for tab in tabs { expect tab.has_text(css(".log-form"), arrival_line) }
      set_camp(ann, race_id, camp_id, none)
      wait(2s)
    }

    for tab in tabs {
      expect tab.is_visible("Log a time") and not tab.is_visible(arrival_line)
    }
  })
}

test "no card has a restart, even while she's in camp, and nor does an offer" {
  play(() => {
    ((ann, race_id), mum) = (stage_race(), joined("mum"))
    _ = give_pass(ann, race_id, "mum", :family, last_day: 4)
    _ = log_time(ann, race_id, 3, "01 13:00")
    offered = mum.post_call(Server.offers.list())
    follow(mum, race_id)
    cards = [mum.post_call(Server.following.all()), ann.post_call(Server.races.mine())]
    for reply in cards[..] + [offered] {
      expect reply.contains("Six Dunes") and not reply.contains("restart")
    }

    expect cards.all(it => it.contains("T13:00"))
  })
}

test "a follower whose pass ended on Monday is sent no camp and no restart" with test_tabs {
  play(() => {
    ((ann, race_id), pal) = (stage_race(now: "01 09:00"), joined("pal"))
    _ = give_pass(ann, race_id, "pal", :family, last_day: 1)
    expect pal.post_call(Server.following.one(race_id)).contains("2027-03-02T08:00")

    wait(26h + 20m)
    tab = pal.open_tab("/follow/{race_id}")
    expect tab.is_visible("Your pass has ended")
    for secret in [`"camp"`, `"restart"`, "Checkpoint", "2027-03-02T08:00"] {
      expect not tab.received_text().contains(secret)
    }
  })
}
