// The page goes by the server's time, whatever the phone's clock says.
import test_tabs { BrowserTab, css }
import server/scenarios { host, main_host, wait }
import /share/race_time { RaceTime, march }
import /share/words
import /site/src/phone { PhoneClock }
import ./entries
import ./helpers { LongRace }
import ./main { play }

with scenarios, test_tabs, PhoneClock = ScenesPhone {}

// Every tab has the date of one simulated machine, which isn't the server's.
type ScenesPhone {}

ScenesPhone is PhoneClock {
  fn now(self) -> Moment { host("phone").run_function(() => Clock.now()) }
}

fn change_phone(by: Duration) { host("phone").move_clock(by) }

// The dates move on, but no timer fires, and the page's monotonic clock stands still.
fn sleep_phone(time: Duration) {
  change_phone(time)
  main_host().move_clock(time)
}

// The banner, "The race clock says" and "Passed at".
fn clocks_on(tab: BrowserTab) -> List<Text> {
  tab.texts(css(".banner time, .log-form time")) + [tab.value("Passed at")]
}

fn reading(at: RaceTime) -> List<Text> { [words.weekday_and_time(at), at.clock_face(), "{at}"] }

fn saved_times(race: LongRace) -> List<Text> {
  race.ann.send(Server.entries.list(race.id)).map(it => it.sighting.at.clock_face()).sorted()
}

test "on a phone that's slow or fast, the time is saved as it really was, and Mum's delay holds" {
  play(() => {
    race = LongRace()
    change_phone(each(-2h, 2h))
    tab = race.bo.screen()
    expect clocks_on(tab) == reading(march("01 16:00"))
    tab.type("Which marker", "Checkpoint 1 (10 km)")
    tab.click("Log the time")
    expect saved_times(race) == ["16:00"]
    wait(59m)
    expect race.mum.markers_seen().is_empty()
    wait(1m)
    expect race.mum.markers_seen() == [1]

    tab.type("Which marker", "Checkpoint 1 (10 km)")
    tab.type("Passed at", "2027-03-01T09:40")
    wait(2m)
    tab.click("Log the time")
    expect saved_times(race) == ["09:40", "16:00"]
  })
}

test "on a slow phone, a new stretch suggests the next two hours of the race" {
  play(() => {
    race = LongRace()
    change_phone(-2h)
    tab = race.anns_screen("private")
    tab.click("Mark a stretch")
    expect (tab.value("From"), tab.value("Until")) == ("2027-03-01T16:00", "2027-03-01T18:00")
  })
}

test "an untouched time is that of the press, even in a minute that has only just begun" {
  play(() => {
    race = LongRace()
    wait(5s)
    tab = race.bo.screen()
    tab.type("Which marker", "Checkpoint 1 (10 km)")
    wait(55s)
    tab.click("Log the time")
    expect saved_times(race) == ["16:01"]
  })
}

test "a phone that has just woken saves the time of the press, and keeps it if it's offline" {
  play(() => {
    race = LongRace()
    change_phone(each(0s, -2h, 2h))
    tab = race.bo.screen()
    tab.type("Which marker", "Checkpoint 1 (10 km)")
    sleep_phone(2h)
    if each(false, true) {
      tab.set_network(:offline)
      tab.click("Log the time")
      wait(1m)
      sleep_phone(59m)
      tab.set_network(:ok)
      wait(1m)
      expect clocks_on(tab) == ["Mon 19:01", "19:01", "2027-03-01T18:00"]
    }

    tab.click("Log the time")
    expect saved_times(race) == ["18:00"]
  })
}

test "a minute after the phone's clock is changed, the page is right again" {
  play(() => {
    tab = LongRace().bo.screen()
    change_phone(each(-1h, 1h))
    wait(1m)
    expect clocks_on(tab) == reading(march("01 16:01"))
  })
}

test "a phone whose clock has only just been changed asks the server before it saves" {
  play(() => {
    race = LongRace()
    tab = race.bo.screen()
    tab.type("Which marker", "Checkpoint 1 (10 km)")
    change_phone(each(-1h, 1h))
    tab.click("Log the time")
    expect saved_times(race) == ["16:00"]
  })
}

test "a typed time stays as typed, even when the clock passes it" {
  play(() => {
    race = LongRace()
    tab = race.bo.screen()
    tab.type("Which marker", "Checkpoint 1 (10 km)")
    tab.type("Passed at", "2027-03-01T16:01")
    wait(3m)
    tab.click("Log the time")
    expect saved_times(race) == ["16:01"]
  })
}

test "a press with no marker holds no time" {
  play(() => {
    race = LongRace()
    tab = race.bo.screen()
    tab.click("Log the time")
    wait(3m)
    tab.type("Which marker", "Checkpoint 1 (10 km)")
    tab.click("Log the time")
    expect saved_times(race) == ["16:03"]
  })
}

test "an answer that the phone has slept through isn't taken for the time" {
  play(() => {
    race = LongRace()
    tab = race.bo.screen()
    tab.type("Which marker", "Checkpoint 1 (10 km)")
    tab.set_network(:late_reply(5s), only: "GET /time")
    wait(22s)
    sleep_phone(2h)
    wait(4s)
    tab.click("Log the time")
    expect saved_times(race) == ["18:00"]
  })
}

test "until the server has answered, the page shows and saves no time from the phone" {
  play(() => {
    race = LongRace()
    change_phone(-2h)
    tab = race.bo.screen()
    tab.set_network(:lost_request(1000), only: "GET /time")
    tab.reload()
    expect clocks_on(tab) == ["…", "…", ""]
    tab.type("Which marker", "Checkpoint 1 (10 km)")
    tab.click("Log the time")
    expect tab.texts(css(".field-error")) == ["The race clock can't be reached, so type the time."]
    expect saved_times(race).is_empty()

    tab.set_network(:ok)
    wait(1s)
    tab.click("Log the time")
    expect saved_times(race) == ["16:00"]
  })
}

test "a stretch that's opened before the server has answered gets its suggestion afterward" {
  play(() => {
    race = LongRace()
    change_phone(-2h)
    tab = race.anns_screen("private")
    tab.set_network(:lost_request(1000), only: "GET /time")
    tab.reload()
    tab.click("Mark a stretch")
    expect tab.value("From") == ""
    tab.set_network(:ok)
    wait(3m)
    expect (tab.value("From"), tab.value("Until")) == ("2027-03-01T16:00", "2027-03-01T18:00")
  })
}

test "the choice of race clocks, and a new pass's last day, don't go by the phone either" {
  play(() => {
    race = LongRace()
    change_phone(each(-50h, 50h))
    for tab in [race.ann.open_tab("/new"), race.anns_screen("course")] {
      expect tab.count(css("option", text: "UTC+1 (now 17:00)")) == 1
    }

    passes = race.anns_screen("passes")
    passes.click("Give a pass")
    expect passes.value("Last day") == "2027-03-15"
  })
}

type Minutes = Int where 0 <= it <= 180
type Seconds = Int where 0 <= it <= 90

type Event =
  | put_forward(Minutes)
  | put_back(Minutes)
  | sleeps(Minutes)
  | waits(Seconds)
  | goes_offline(Seconds)
  | is_hidden(Seconds)

type Events = List<Event> where it.size <= 6

fn go_through(tab: BrowserTab, event: Event) {
  match event {
    :put_forward(minutes) => change_phone(1m * minutes)
    :put_back(minutes) => change_phone(-1m * minutes)
    :sleeps(minutes) => sleep_phone(1m * minutes)
    :waits(seconds) => wait(1s * seconds)
    :goes_offline(seconds) => {
      tab.set_network(:offline)
      wait(1s * seconds)
      tab.set_network(:ok)
    }
    :is_hidden(seconds) => {
      tab.hide()
      wait(1s * seconds)
      tab.show()
    }
  }
}

// The race's clock is UTC, and a scene's own Clock is the server's.
fn server_time(ago: Duration = 0s) -> RaceTime { race_time.read_clock(0, Clock.now() - ago) }

test "whatever a phone has been through, after a minute online it shows and saves the true time" (
  events: Events,
  nap: Minutes,
  is_offline_for_press: Bool,
) {
  set_time_limit(2m)
  play(() => {
    race = LongRace()
    tab = race.bo.screen()
    tab.type("Which marker", "Checkpoint 1 (10 km)")
    for event in events { go_through(tab, event) }
    wait(1m)
    expect [server_time(), server_time(ago: 11s)].any(it => clocks_on(tab) == reading(it))

    sleep_phone(1m * nap)
    pressed_at = server_time()
    if is_offline_for_press {
      tab.set_network(:offline)
      tab.click("Log the time")
      for event in events.filter(it => it is not :goes_offline(_)) { go_through(tab, event) }
      wait(1m)
      tab.set_network(:ok)
      wait(1s)
    }

    tab.click("Log the time")
    expect race.ann.send(Server.entries.list(race.id)).map(it => it.sighting.at) == [pressed_at]
  })
}
