// The runner's list of followers.
import avatar { Avatar }
import browser { window }
import calls
import icons { Icon }
import widgets/dialog
import widgets/toasts
import /share/words
import /src/passes { GivenPass }
import /src/races
import ./controls { IconButton }
import ./pass_forms { KindBadge, NewPassDialog, PassEditor }
import ./race_layout { RaceLayout }

view PassesScreen(race_id: Text) at "/races/{race_id}/passes" in RaceLayout {
  live setup = await Server.races.setup(race_id)
  live given_passes = await Server.passes.list(race_id)
  var is_adding = false

  <header>
    <hgroup>
      <h2>"Passes"</h2>
      <p>"Each follower has their own delay and last day. Nobody sees this race without a pass."</p>
    </hgroup>
    <button class="primary" on.click={@is_adding = true}>
      <Icon name={icons.plus}/>"Give a pass"
    </button>
  </header>
  if @given_passes.is_empty() {
    <p class="empty">
      "Nobody has a pass yet. Start with your crew, so that they can log your times."
    </p>
  }
  <div class="cards">
    for given in @given_passes { <PassCard race_id={race_id} given={given}/> }
  </div>
  if @is_adding {
    <NewPassDialog race_id={race_id} start={@setup.details.start} on.close={@is_adding = false}/>
  }
}

view PassCard(race_id: Text, given: GivenPass) {
  live terms = given.terms
  live decision = calls.deciding_on(@terms)
  var is_editing = false

  // The link is no secret, since it only works for whoever signs in with the address.
  fn copy_invitation() {
    link = "{window.location.origin}/follow/{race_id}"
    if await Clipboard.write("Follow my race at {link} and sign in as {given.address}") {
      toasts.show(
        "The invitation is copied. Paste it into a message to {@terms.name}.",
        kind: :success,
      )
    } else {
      toasts.show("This browser wouldn't copy it. The link is {link}", kind: :error, duration: 0s)
    }
  }

  fn take_back() {
    detail = "They'll stop seeing this race at once. Any times that they logged will stay."
    question = "Take back the pass for {@terms.name}?"
    if await dialog.confirm(
      question,
      detail: detail,
      accept: "Take it back",
      is_destructive: true,
    ) {
      await Server.passes.take_back(race_id, given.id, @decision.seen)
    }
  }

  <article class="card pass" class.ended={not given.is_current}>
    <div class="holder">
      <Avatar name={@terms.name}/>
      <div><h3>{@terms.name}</h3><small class="muted">{given.address}</small></div>
      <KindBadge kind={@terms.kind}/>
    </div>
    <dl class="facts">
      <div><dt>"Delay"</dt><dd>{words.delay(@terms.delay)}</dd></div>
      <div>
        <dt>
          if given.is_current { "Last day" } else { "Ended" }
        </dt>
        <dd class.danger={not given.is_current}>{words.day_and_year(@terms.last_day)}</dd>
      </div>
      <div>
        <dt>"Notes"</dt>
        <dd>
          if @terms.shows_notes { "Shown" } else { "Hidden" }
        </dd>
      </div>
    </dl>
    <div class="row">
      <a
        class="button small"
        href="/preview/{race_id}/{given.id}"
        aria-label="Preview {@terms.name}"
      >
        <Icon name={icons.eye}/>"Preview"
      </a>
      <IconButton
        icon={icons.link}
        verb="Copy an invitation"
        object="for {@terms.name}"
        on.click={await copy_invitation()}
      />
      <IconButton
        icon={icons.pencil}
        verb="Edit"
        object={@terms.name}
        on.click={@is_editing = true}
      />
      <IconButton
        icon={icons.trash_2}
        verb="Take back"
        object={@terms.name}
        on.click={await take_back()}
      />
    </div>
    if @is_editing {
      <PassEditor race_id={race_id} given={given} on.close={@is_editing = false}/>
    }
  </article>
}
