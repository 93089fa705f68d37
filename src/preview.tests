import test_tabs { css }
import server/scenarios { wait }
import ./account { joined }
import ./following
import ./helpers { figures, give_pass, hide, log_time, race_under_way }
import ./main { play }
import ./model/pass { PassKind }

test "a preview is exactly what the holder is sent, until and after their pass ends"
    with scenarios {
  play(() => {
    (ann, race_id) = race_under_way()
    kind: PassKind = each(:crew, :family, :sponsor)
    (pass_id, bo) = (give_pass(ann, race_id, "bo", kind, delay: 60), joined("bo"))
    _ = hide(ann, race_id, "01 02:00", "01 03:00")
    if kind is :crew { _ = log_time(bo, race_id, 5, "01 09:00") }
    for pause in [0m, 45m, 48h] {
      wait(pause)
      previewed = ann.send(Server.preview.of_pass(race_id, pass_id))
      expect previewed.seen == bo.send(Server.following.one(race_id))
    }
  })
}

test "the runner previews one pass and then another, and is told what each leaves out"
    with scenarios, test_tabs {
  play(() => {
    (ann, race_id) = race_under_way()
    _ = give_pass(ann, race_id, "acme", :sponsor, delay: 60)
    _ = hide(ann, race_id, "01 02:00", "01 05:00", [give_pass(ann, race_id, "bo", :crew)])
    tab = ann.open_tab("/races/{race_id}/passes")
    tab.click("Preview acme")
    expect figures(tab) == ["10 km", "Mon 01:00", "6:00 /km", "Mon 05:00"]
    expect tab.is_visible(
      "Their pass allows 1 of 4 logged times. Their delay holds back 1. Private stretches hide 2."
    )

    tab.click("Someone else")
    tab.click("bo")
    bos_tab = joined("bo").open_tab("/follow/{race_id}")
    expect figures(tab).first() == "40 km"
    expect tab.texts(css(".follower-view")) == bos_tab.texts(css(".follower-view"))
    expect tab.is_disabled("Log the time") and bos_tab.is_enabled("Log the time")
  })
}
