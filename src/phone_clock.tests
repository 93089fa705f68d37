// The page's clocks and suggestions go by the server's time, whatever the phone's clock says. The
// time that's saved for a marker is in log_form.tests.
import test_tabs { css }
import server/scenarios { wait }
import /share/race_time { march }
import /site/src/phone { PhoneClock }
import ./helpers { LongRace, ScenesPhone, all_reading, change_phone, clocks_on }
import ./main { play }

with scenarios, test_tabs, PhoneClock = ScenesPhone {}

test "on a slow phone, a new stretch suggests the next two hours of the race" {
  play(() => {
    race = LongRace()
    change_phone(-2h)
    tab = race.anns_screen("private")
    tab.click("Mark a stretch")
    expect (tab.value("From"), tab.value("Until")) == ("2027-03-01T16:00", "2027-03-01T18:00")
  })
}

test "a minute after the phone's clock is changed, the page is right again" {
  play(() => {
    tab = LongRace().bo.screen()
    change_phone(each(-1h, 1h))
    wait(1m)
    expect clocks_on(tab) == all_reading(march("01 16:01"))
  })
}

test "a stretch that's opened before the server has answered gets its suggestion afterward" {
  play(() => {
    race = LongRace()
    change_phone(-2h)
    tab = race.anns_screen("private")
    tab.set_network(:lost_request(1000), only: "GET /time")
    tab.reload()
    tab.click("Mark a stretch")
    expect tab.value("From") == ""
    tab.set_network(:ok)
    wait(3m)
    expect (tab.value("From"), tab.value("Until")) == ("2027-03-01T16:00", "2027-03-01T18:00")
  })
}

test "the choice of race clocks, and a new pass's last day, don't go by the phone either" {
  play(() => {
    race = LongRace()
    change_phone(each(-50h, 50h))
    for tab in [race.ann.open_tab("/new"), race.anns_screen("course")] {
      expect tab.count(css("option", text: "UTC+1 (now 17:00)")) == 1
    }

    passes = race.anns_screen("passes")
    passes.click("Give a pass")
    expect passes.value("Last day") == "2027-03-15"
  })
}
