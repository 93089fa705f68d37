import test_tabs
import server/scenarios { wait }
import ./account { joined }
import ./helpers { figures }
import ./main { play }

test "the sample race is under way at any hour" with scenarios, test_tabs {
  play(() => {
    (pause, distance) = each((0h, "104.5 km"), (14h, "178.5 km"), (15h, "85 km"))
    wait(pause)
    tab = joined("ann").open_tab("/")
    tab.click("Try a sample race")
    expect figures(tab).first() == distance and tab.is_visible("Estimated finish")
  })
}
