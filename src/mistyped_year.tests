// What a field for a date and time says to a year that can't be saved.
import test_tabs { BrowserTab, css }
import server/scenarios
import ./entries
import ./helpers { LongRace, hide }
import ./main { play }
import ./races
import ./stretches

with scenarios, test_tabs

const about_the_year = "This needs a date and a time, and the year has to be from 1970 to 9999."

test "Bo is told about a mistyped year, and can put it right" {
  play(() => {
    race = LongRace()
    tab = race.bo.screen()
    tab.type("Which marker", "Checkpoint 1 (10 km)")
    for year in [202710, 1927] {
      tab.type("Passed at", "{year}-03-01T09:40")
      tab.click("Log the time")
      expect tab.texts(css(".field-error, .form-error")) == [about_the_year]
      expect tab.value("Passed at") == "{year}-03-01T09:40"
      expect race.ann.send(Server.entries.list(race.id)).is_empty()
    }

    tab.type("Passed at", "2027-03-01T09:40")
    tab.click("Log the time")
    expect race.ann.send(Server.entries.list(race.id)).map(it => "{it.sighting.at}")
      == ["2027-03-01T09:40"]
  })
}

// Every field for a date and time, on its screen. `opener` is what has to be pressed to show it.
table DateField | section: Str | opener: Str?                               | label: Str              | button: Str {
  passed_at     | "log"        | none                                       | "Passed at"             | "Log the time"
  right_time    | "log"        | "Correct Checkpoint 1 on Mon 1 Mar, 09:40" | "Right time"            | "Save"
  new_start     | "new"        | none                                       | "Start"                 | "Create the race"
  start         | "course"     | none                                       | "Start"                 | "Save"
  restart       | "course"     | "Camp at marker 3"                         | "Restart from marker 3" | "Save"
  new_from      | "private"    | "Mark a stretch"                           | "From"                  | "Keep it private"
  new_until     | "private"    | "Mark a stretch"                           | "Until"                 | "Keep it private"
  from          | "private"    | "Edit Mon 1 Mar 2027, 11:00 to 12:00"      | "From"                  | "Save"
  until         | "private"    | "Edit Mon 1 Mar 2027, 11:00 to 12:00"      | "Until"                 | "Save"
}

// Opens the field's form, and fills in whatever else that needs.
fn open_form(race: LongRace, field: DateField) -> BrowserTab {
  tab = if field is :new_start {
    race.ann.open_tab("/new")
  } else {
    race.anns_screen(field.section)
  }

  if field.opener is some(opener) { tab.click(opener) }
  if field is :passed_at { tab.type("Which marker", "Checkpoint 2 (20 km)") }
  if field is :new_start {
    tab.type("Name of the race", "Another")
    tab.type("Distance (km)", "50")
  }

  tab
}

fn all_that_is_saved(race: LongRace) -> List<Text> {
  [
    race.ann.post_call(Server.races.mine()).body,
    race.ann.post_call(Server.races.setup(race.id)).body,
    race.ann.post_call(Server.entries.list(race.id)).body,
    race.ann.post_call(Server.stretches.list(race.id)).body,
  ]
}

// Typing these needs Chromium, which is slow, so the other years are drawn in race_time.tests.
test "every field refuses a year that's out of range, keeps what was typed, and saves nothing" {
  set_time_limit(2m)
  play(() => {
    race = LongRace()
    _ = race.bo.log(1, "01 09:40")
    _ = hide(race.ann, race.id, "01 11:00", "01 12:00")
    before = all_that_is_saved(race)
    for field in DateField.all {
      tab = open_form(race, field)
      for year in [27, 1927, 1969, 10_000, 20_270, 202_710] {
        typed = "{year.zero_pad(4)}-03-01T09:40"
        tab.type(field.label, typed)
        tab.click(field.button)

        expect tab.texts(css(".field-error, .form-error")) == [about_the_year]
        expect tab.value(field.label) == typed and all_that_is_saved(race) == before
      }

      tab.close()
    }
  })
}
