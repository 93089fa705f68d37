import test_tabs { css, open_tab }
import server/scenarios
import ./account { join_by_form }
import ./main { play }

test "a runner joins, and sets up a race" with scenarios, test_tabs {
  play(() => {
    tab = open_tab("/")
    join_by_form(tab, "ann")
    tab.click("New race")
    tab.type("Name of the race", "Dune Dash")
    tab.type("Start", "2027-03-02T06:30")
    tab.type("Distance (km)", "250")
    tab.type("A marker every (km)", "1")
    tab.click("Create the race")
    expect tab.is_visible("That makes over 200 markers. Space them farther apart.")

    tab.type("A marker every (km)", "100")
    tab.click("Create the race")
    tab.visit("/")
    expect tab.texts(css(".race-card h2")) == ["Dune Dash"]
    expect tab.is_visible("250 km · Tue 2 Mar 2027")
  })
}
