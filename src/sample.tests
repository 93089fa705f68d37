import test_tabs
import server/scenarios { wait }
import ./account { joined }
import ./helpers { figures }
import ./main { play }

test "the sample race is under way at any hour" with scenarios, test_tabs {
  play(() => {
    (pause, distance) = each((0h, "104.5 km"), (14h, "178.5 km"), (15h, "85 km"))
    wait(pause)
    tab = joined("ann").open_tab("/")
    tab.click("Try a sample race")
    expect figures(tab).first() == distance and tab.is_visible("Estimated finish")
  })
}

test "the sample's sponsor and its Mum are each shown less than the runner"
    with scenarios, test_tabs {
  play(() => {
    wait(7h)
    tab = joined("ann").open_tab("/")
    tab.click("Try a sample race")
    tab.click("Passes")
    tab.click("Preview Atlas Trail Gear")
    expect tab.is_visible(
      "Their pass allows 6 of 8 logged times. Their delay holds back 1. Private stretches hide 1."
    )
    expect figures(tab) == ["123 km", "Mon 09:35", "13:27 /km", "Tue 07:20"]

    tab.click("Someone else")
    tab.click("Mum")
    expect tab.is_visible("Their pass allows 7 of 8 logged times. Private stretches hide 1.")
    expect figures(tab) == ["141 km", "Mon 13:08", "13:15 /km", "Tue 06:35"]
  })
}
