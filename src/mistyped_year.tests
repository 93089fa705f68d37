// What a field for a date and time says to a year that can't be saved.
import test_tabs { css }
import server/scenarios
import ./entries
import ./long_race { LongRace }
import ./main { play }

with scenarios, test_tabs

const about_the_year = "This needs a date and a time, and the year has to be from 1970 to 9999."

test "Bo is told about a mistyped year, and can put it right" {
  play(() => {
    race = LongRace()
    tab = race.bos_screen()
    tab.type("Which marker", "Checkpoint 1 (10 km)")
    for year in [202710, 1927] {
      tab.type("Passed at", "{year}-03-01T09:40")
      tab.click("Log the time")
      expect tab.texts(css(".field-error, .form-error")) == [about_the_year]
      expect tab.value("Passed at") == "{year}-03-01T09:40"
      expect race.ann.send(Server.entries.list(race.id)).is_empty()
    }

    tab.type("Passed at", "2027-03-01T09:40")
    tab.click("Log the time")
    expect race.ann.send(Server.entries.list(race.id)).map(it => "{it.sighting.at}")
      == ["2027-03-01T09:40"]
  })
}
