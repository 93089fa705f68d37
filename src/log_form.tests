// Which time the form for logging shows and saves.
import test_tabs { BrowserTab, css }
import server/scenarios { wait }
import /share/race_time { RaceTime, march }
import /site/src/phone { PhoneClock }
import ./account { joined }
import ./entries
import ./helpers {
  LongRace, ScenesPhone, all_reading, change_phone, clocks_on, new_race, sleep_phone,
}
import ./main { play }

with scenarios, test_tabs, PhoneClock = ScenesPhone {}

fn saved_times(race: LongRace) -> List<Text> {
  race.ann.send(Server.entries.list(race.id)).map(it => it.sighting.at.clock_face()).sorted()
}

// ## Following the clock

test "a typed time stays through a refusal, and after a save the field follows the clock again" {
  play(() => {
    race = LongRace()
    tab = race.bo.screen()
    tab.type("Which marker", "Checkpoint 1 (10 km)")
    tab.type("Passed at", "2027-03-01T07:40")
    tab.click("Log the time")
    expect tab.texts(css(".field-error")) == ["That isn't after the start, on Mon 1 Mar, 08:00."]
    wait(5m + 10s)
    expect clocks_on(tab) == ["Mon 16:05", "16:05", "2027-03-01T07:40"]

    tab.type("Passed at", "2027-03-01T09:40")
    tab.click("Log the time")
    expect saved_times(race) == ["09:40"]
    wait(5m)
    expect tab.value("Passed at") == "2027-03-01T16:10"

    tab.type("Which marker", "Checkpoint 5 (50 km)")
    tab.click("Log the time")
    expect saved_times(race) == ["09:40", "16:10"]
  })
}

test "an untouched time is that of the press, even in a minute that has only just begun" {
  play(() => {
    race = LongRace()
    wait(5s)
    tab = race.bo.screen()
    tab.type("Which marker", "Checkpoint 1 (10 km)")
    wait(55s)
    tab.click("Log the time")
    expect saved_times(race) == ["16:01"]
  })
}

test "a typed time stays as typed, even when the clock passes it" {
  play(() => {
    race = LongRace()
    tab = race.bo.screen()
    tab.type("Which marker", "Checkpoint 1 (10 km)")
    tab.type("Passed at", "2027-03-01T16:01")
    wait(3m)
    tab.click("Log the time")
    expect saved_times(race) == ["16:01"]
  })
}

test "a press with no marker holds no time" {
  play(() => {
    race = LongRace()
    tab = race.bo.screen()
    tab.click("Log the time")
    wait(3m)
    tab.type("Which marker", "Checkpoint 1 (10 km)")
    tab.click("Log the time")
    expect saved_times(race) == ["16:03"]
  })
}

// Only a real browser showed that notice, and asking about layout moves a test to one.
test "once the suggested time is saved, no notice says that it may not have been" {
  play(() => {
    ann = joined("ann")
    tab = ann.open_tab("/races/{new_race(ann)}/log")
    tab.type("Which marker", "Checkpoint 1 (10 km)")
    tab.click("Log the time")
    expect tab.is_visible("The time is saved.") and not tab.screen().contains("You had typed")
    expect tab.value("Passed at") == "2027-03-01T09:00"
    expect not tab.overflows_horizontally(css(".log-form"))
  })
}

// ## When a save fails

test "a time is logged once, whatever the desert's network does" {
  play(() => {
    ann = joined("ann")
    race_id = new_race(ann)
    tab = ann.open_tab("/races/{race_id}/log")
    tab.type("Which marker", "Finish (50 km)")
    tab.set_network(each(:lost_request(1), :lost_reply(1), :repeat(5s)))
    tab.click("Log the time")
    wait(45s)
    expect ann.send(Server.entries.list(race_id)).size == 1 and tab.value("Which marker") == ""
  })
}

test "a time that couldn't be sent is the same time when it's sent later" {
  play(() => {
    ann = joined("ann")
    race_id = new_race(ann)
    tab = ann.open_tab("/races/{race_id}/log")
    tab.type("Which marker", "Finish (50 km)")
    tab.set_network(:offline)
    tab.click("Log the time")
    wait(10m)
    tab.set_network(:ok)
    tab.click("Log the time")
    expect ann.send(Server.entries.list(race_id)).map(it => it.sighting.at.clock_face())
      == ["09:00"]
  })
}

// What can happen between a press that isn't confirmed and the one that is.
type Mishap = time_passes | pressed_again | note_typed | tab_hidden

test "the form follows the clock until it's sent, and that time is saved whatever happens next" {
  is_reply_lost = each(false, true)
  mishaps = [Mishap.all[each(0..4)], Mishap.all[each(0..4)]]
  play(() => {
    ann = joined("ann")
    race_id = new_race(ann)
    tab = ann.open_tab("/races/{race_id}/log")
    tab.type("Which marker", "Checkpoint 1 (10 km)")
    wait(2m + 20s)

    tab.set_network(
      if is_reply_lost { :lost_reply(1000) } else { :lost_request(1000) },
      only: "/_calls/entries/log",
    )
    tab.click("Log the time")
    wait(1m)
    for mishap in mishaps {
      match mishap {
        :time_passes => {}
        :pressed_again => tab.click("Log the time")
        :note_typed => tab.type("Note", "Smiling")
        :tab_hidden => {
          tab.hide()
          wait(1m)
          tab.show()
        }
      }

      wait(1m)
      expect tab.value("Passed at") == "2027-03-01T09:02"
    }

    tab.set_network(:ok)
    tab.click("Log the time")
    saved = ann.send(Server.entries.list(race_id)).map(it => it.sighting.at.clock_face())
    expect not saved.is_empty() and saved.all(it => it == "09:02")

    // A note that's added after a save, and sent again, is a second entry.
    expect saved.size == 1 or (is_reply_lost and mishaps.has(:note_typed))
  })
}

test "after a reload the page quotes a time that wasn't sent, and a save frees the form's clock" {
  play(() => {
    ann = joined("ann")
    tab = ann.open_tab("/races/{new_race(ann)}/log")
    tab.type("Which marker", "Checkpoint 1 (10 km)")
    tab.click("Log the time")
    wait(5m + 20s)
    expect tab.value("Passed at") == "2027-03-01T09:05"

    tab.type("Which marker", "Checkpoint 2 (20 km)")
    tab.set_network(:offline)
    tab.click("Log the time")
    wait(5m)
    tab.set_network(:ok)
    tab.reload()
    expect tab.has_text(css("#notices"), "You had typed: “2027-03-01T09:05”")
  })
}

// ## When the phone's clock can't be trusted

test "until the server has answered, the page shows and saves no time from the phone" {
  play(() => {
    race = LongRace()
    change_phone(-2h)
    tab = race.bo.screen()
    tab.set_network(:lost_request(1000), only: "GET /time")
    tab.reload()
    expect clocks_on(tab) == ["…", "…", ""]
    tab.type("Which marker", "Checkpoint 1 (10 km)")
    tab.click("Log the time")
    expect tab.texts(css(".field-error")) == ["The race clock can't be reached, so type the time."]
    expect saved_times(race).is_empty()

    tab.set_network(:ok)
    wait(1s)
    tab.click("Log the time")
    expect saved_times(race) == ["16:00"]
  })
}

test "a time that's typed before the server has answered is saved, even if the answer comes first" {
  play(() => {
    race = LongRace()
    tab = race.bo.screen()
    tab.set_network(:lost_request(1000), only: "GET /time")
    tab.reload()
    expect tab.value("Passed at") == ""
    tab.type("Which marker", "Checkpoint 1 (10 km)")
    tab.type("Passed at", "2027-03-01T09:40")
    if each(false, true) {
      tab.set_network(:ok)
      wait(30s)
      expect clocks_on(tab) == ["Mon 16:00", "16:00", "2027-03-01T09:40"]
    }

    tab.click("Log the time")
    expect saved_times(race) == ["09:40"]
  })
}

test "on a phone that's slow or fast, the time is saved as it really was, and Mum's delay holds" {
  play(() => {
    race = LongRace()
    change_phone(each(-2h, 2h))
    tab = race.bo.screen()
    expect clocks_on(tab) == all_reading(march("01 16:00"))
    tab.type("Which marker", "Checkpoint 1 (10 km)")
    tab.click("Log the time")
    expect saved_times(race) == ["16:00"]
    wait(59m)
    expect race.mum.markers_seen().is_empty()
    wait(1m)
    expect race.mum.markers_seen() == [1]

    tab.type("Which marker", "Checkpoint 1 (10 km)")
    tab.type("Passed at", "2027-03-01T09:40")
    wait(2m)
    tab.click("Log the time")
    expect saved_times(race) == ["09:40", "16:00"]
  })
}

test "a phone that has just woken saves the time of the press, and keeps it if it's offline" {
  play(() => {
    race = LongRace()
    change_phone(each(0s, -2h, 2h))
    tab = race.bo.screen()
    tab.type("Which marker", "Checkpoint 1 (10 km)")
    sleep_phone(2h)
    if each(false, true) {
      tab.set_network(:offline)
      tab.click("Log the time")
      wait(1m)
      sleep_phone(59m)
      tab.set_network(:ok)
      wait(1m)
      expect clocks_on(tab) == ["Mon 19:01", "19:01", "2027-03-01T18:00"]
    }

    tab.click("Log the time")
    expect saved_times(race) == ["18:00"]
  })
}

test "a phone whose clock has only just been changed asks the server before it saves" {
  play(() => {
    race = LongRace()
    tab = race.bo.screen()
    tab.type("Which marker", "Checkpoint 1 (10 km)")
    change_phone(each(-1h, 1h))
    tab.click("Log the time")
    expect saved_times(race) == ["16:00"]
  })
}

test "an answer that the phone has slept through isn't taken for the time" {
  play(() => {
    race = LongRace()
    tab = race.bo.screen()
    tab.type("Which marker", "Checkpoint 1 (10 km)")
    tab.set_network(:late_reply(5s), only: "GET /time")
    wait(22s)
    sleep_phone(2h)
    wait(4s)
    tab.click("Log the time")
    expect saved_times(race) == ["18:00"]
  })
}

type Minutes = Int where 0 <= it <= 180
type Seconds = Int where 0 <= it <= 90

type Event =
  | put_forward(Minutes)
  | put_back(Minutes)
  | sleeps(Minutes)
  | waits(Seconds)
  | goes_offline(Seconds)
  | is_hidden(Seconds)

type Events = List<Event> where it.size <= 6

fn go_through(tab: BrowserTab, event: Event) {
  match event {
    :put_forward(minutes) => change_phone(1m * minutes)
    :put_back(minutes) => change_phone(-1m * minutes)
    :sleeps(minutes) => sleep_phone(1m * minutes)
    :waits(seconds) => wait(1s * seconds)
    :goes_offline(seconds) => {
      tab.set_network(:offline)
      wait(1s * seconds)
      tab.set_network(:ok)
    }
    :is_hidden(seconds) => {
      tab.hide()
      wait(1s * seconds)
      tab.show()
    }
  }
}

// The race's clock is UTC, and a scene's own Clock is the server's.
fn server_time(ago: Duration = 0s) -> RaceTime { race_time.read_clock(0, Clock.now() - ago) }

test "whatever a phone has been through, after a minute online it shows and saves the true time" (
  events: Events,
  nap: Minutes,
  is_offline_for_press: Bool,
) {
  set_time_limit(2m)
  play(() => {
    race = LongRace()
    tab = race.bo.screen()
    tab.type("Which marker", "Checkpoint 1 (10 km)")
    for event in events { go_through(tab, event) }
    wait(1m)
    expect [server_time(), server_time(ago: 11s)].any(it => clocks_on(tab) == all_reading(it))

    sleep_phone(1m * nap)
    pressed_at = server_time()
    if is_offline_for_press {
      tab.set_network(:offline)
      tab.click("Log the time")
      for event in events.filter(it => it is not :goes_offline(_)) { go_through(tab, event) }
      wait(1m)
      tab.set_network(:ok)
      wait(1s)
    }

    tab.click("Log the time")
    expect race.ann.send(Server.entries.list(race.id)).map(it => it.sighting.at) == [pressed_at]
  })
}
