import test_tabs { css }
import server/scenarios { wait }
import ./account { joined }
import ./helpers { give_pass, new_race }
import ./main { play }
import ./races

test "a follower's cheers reach only the runner, and stop when the pass ends"
    with scenarios, test_tabs {
  play(() => {
    (ann, mum) = (joined("ann"), joined("mum"))
    race_id = new_race(ann)
    _ = give_pass(ann, race_id, "mum", :family)
    tab = mum.open_tab("/follow/{race_id}")
    for text in ["Go on!", "Drink water!"] {
      tab.type("Your cheer", text)
      tab.click("Send the cheer")
    }

    tab.close()
    expect mum.send(Server.cheers.list(race_id)) fails e and e.kind is :not_found
    wait(48h)
    expect mum.send(Server.cheers.send(race_id, "Hello?")) fails e
      and e.message.starts_with("Your pass has ended.")

    anns_tab = ann.open_tab("/races/{race_id}/cheers")
    expect anns_tab.texts(css(".cheer p")) == ["Drink water!", "Go on!"]
    expect anns_tab.texts(css(".cheer h3")) == ["mum", "mum"]
    expect anns_tab.is_visible("Mon 1 Mar, 09:00")
    ann.send(Server.races.delete(race_id))
  })
}
