// The runner's private stretches, and what they come to for each follower.
import calls
import icons { Icon }
import locale
import widgets/dialog
import /share/stretch_dates
import /share/words
import /src/races { Setup }
import /src/stretches { HiddenFrom, OwnStretch }
import ./controls { IconButton }
import ./name_and_address { NameAndAddress }
import ./race_layout { RaceLayout }
import ./stretch_forms { NewStretchDialog, StretchEditor }

view StretchesScreen(race_id: Text) at "/races/{race_id}/private" in RaceLayout {
  live setup = await Server.races.setup(race_id)
  live own_stretches = await Server.stretches.list(race_id)
  live followers = await Server.stretches.by_pass(race_id)
  var is_adding = false

  <header>
    <hgroup>
      <h2>"Private stretches"</h2>
      <p>
        "A time in one of these is left out of a follower's figures, as if it had never been logged."
      </p>
    </hgroup>
    <button class="primary" on.click={@is_adding = true}>
      <Icon name={icons.eye_off}/>"Mark a stretch"
    </button>
  </header>
  if @own_stretches.is_empty() {
    <p class="empty">
      "Nothing is private yet. You can mark a stretch ahead of time, or after it's over."
    </p>
  } else {
    <div class="columns">
      <div class="card stack">
        <h3>"What you've marked"</h3>
        <ul class="list stretches">
          for own in @own_stretches {
            <StretchRow race_id={race_id} setup={@setup} own={own} followers={@followers}/>
          }
        </ul>
      </div>
      if not @followers.is_empty() { <CombinedSpans followers={@followers}/> }
    </div>
  }
  if @is_adding {
    <NewStretchDialog
      race_id={race_id}
      details={@setup.details}
      followers={@followers}
      on.close={@is_adding = false}
    />
  }
}

view StretchRow(race_id: Text, setup: Setup, own: OwnStretch, followers: List<HiddenFrom>) {
  live when = words.from_until(own.details.span)
  live let_in = followers
    .filter(it => own.details.open_to.has(it.pass_id))
    .map(it => "{it.name} ({it.address})")
  live decision = calls.deciding_on(own.details)
  var is_editing = false

  fn remove() {
    detail = "Your followers will see the times in it, unless another stretch hides them."
    if await dialog.confirm(
      "Stop hiding {@when}?",
      detail: detail,
      accept: "Stop hiding it",
      is_destructive: true,
    ) {
      await Server.stretches.remove(race_id, own.id, @decision.seen)
    }
  }

  <li>
    <div>
      <strong>{@when}</strong>
      <small>
        if not own.details.reason.is_blank() { "{own.details.reason} · " }
        "Hidden from everyone"
        if not @let_in.is_empty() { " but {locale.list(@let_in)}" }
      </small>
      if stretch_dates.looks_outside_race(setup.details.start, setup.markers, own.details.span) {
        <p class="alert warning">"This looks outside your race. Check its dates."</p>
      }
    </div>
    <IconButton icon={icons.pencil} verb="Edit" object={@when} on.click={@is_editing = true}/>
    <IconButton icon={icons.trash_2} verb="Remove" object={@when} on.click={await remove()}/>
    if @is_editing {
      <StretchEditor
        race_id={race_id}
        own={own}
        followers={followers}
        on.close={@is_editing = false}
      />
    }
  </li>
}

view CombinedSpans(followers: List<HiddenFrom>) {
  <div class="card stack">
    <h3>"What each follower can't see"</h3>
    <dl class="combined">
      for follower in followers {
        <dt><NameAndAddress name={follower.name} address={follower.address}/></dt>
        <dd>
          if follower.spans.is_empty() { <span class="muted">"Nothing is hidden"</span> }
          for hidden in follower.spans key hidden.from.minute {
            <span class="private">{words.from_until(hidden)}</span>
          }
        </dd>
      }
    </dl>
  </div>
}
