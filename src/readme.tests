// The example in README.md, step by step. If this has to change, so does that.
import test_tabs { open_tab }
import server/scenarios
import ./account { join_by_form }
import ./helpers { figures }
import ./main { play }

test "a newcomer who follows the README sees what it says" with scenarios, test_tabs {
  play(() => {
    tab = open_tab("/")
    join_by_form(tab, "ann")

    tab.click("New race")
    tab.type("Name of the race", "Dune Dash")
    tab.type("Start", "2025-03-03T08:00")
    tab.type("Distance (km)", "50")
    tab.click("Create the race")

    tab.click("Give a pass")
    tab.type("Their email", "mum@example.com")
    tab.type("Their name", "Mum")
    tab.click("Give the pass")

    tab.click("Log")
    for (marker, at) in [("Checkpoint 1 (10 km)", "09:40"), ("Checkpoint 2 (20 km)", "11:40")] {
      tab.type("Which marker", marker)
      tab.type("Passed at", "2025-03-03T{at}")
      tab.click("Log the time")
    }

    tab.click("Progress")
    expect figures(tab) == ["20 km", "Mon 11:40", "11:00 /km", "Mon 17:10"]

    tab.click("Private")
    tab.click("Mark a stretch")
    tab.type("From", "2025-03-03T11:00")
    tab.type("Until", "2025-03-03T12:00")
    tab.click("Keep it private")

    tab.click("Passes")
    tab.click("Preview Mum")
    expect tab.is_visible("Their pass allows 1 of 2 logged times. Private stretches hide 1.")
    expect tab.is_visible("Family") and tab.screen().contains("Your pass has a delay of 1 h,")
    expect figures(tab) == ["10 km", "Mon 09:40", "10:00 /km", "Mon 16:20"]
  })
}
