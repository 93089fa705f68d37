// A follower's screen, shown to the runner.
import icons { Icon }
import widgets/menus
import /src/passes
import /src/preview { Tally }
import ./follow_screen { FollowerView }
import ./layout { Shell }

view PreviewScreen(race_id: Text, pass_id: Text) at "/preview/{race_id}/{pass_id}" in Shell {
  live shown = await Server.preview.of_pass(race_id, pass_id)
  live given_passes = await Server.passes.list(race_id)

  <title>"What {@shown.holder} sees"</title>
  <main class="flow">
    <div class="preview-bar row">
      <div>
        <strong>"This is what {@shown.holder} sees right now"</strong>
        <p>{summary(@shown.tally)}</p>
      </div>
      <div class="row end">
        <menus.Menu>
          view label() { "Someone else" <Icon name={icons.chevron_down}/> }
          for given in @given_passes {
            <menus.MenuLink href="/preview/{race_id}/{given.id}">{given.terms.name}</menus.MenuLink>
          }
        </menus.Menu>
        <a class="button" href="/races/{race_id}/passes">"End the preview"</a>
      </div>
    </div>
    <FollowerView followed={@shown.seen} is_preview={true}/>
  </main>
}

fn summary(tally: Tally) -> Text {
  var text =
    "Their pass allows {tally.shared} of {tally.logged.with_noun("logged time", "logged times")}."
  if tally.delayed > 0 { text.add(" Their delay holds back {tally.delayed}.") }
  if tally.private > 0 { text.add(" Private stretches hide {tally.private}.") }
  text
}
