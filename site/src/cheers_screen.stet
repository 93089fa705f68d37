// The runner's messages, and the form that a follower sends one with.
import avatar { Avatar }
import icons { Icon }
import widgets/toasts
import /share/words
import /src/cheers
import ./race_layout { RaceLayout }

view CheersScreen(race_id: Text) at "/races/{race_id}/cheers" in RaceLayout {
  live received = await Server.cheers.list(race_id)

  <header>
    <hgroup><h2>"Cheers"</h2><p>"From your followers. Only you can read them."</p></hgroup>
  </header>
  if @received.is_empty() {
    <p class="empty">"No cheers yet. Anyone who has a pass can send one."</p>
  }
  <div class="cards">
    for cheer in @received {
      <article class="card cheer">
        <p>{cheer.text}</p>
        <div class="holder">
          <Avatar name={cheer.sender}/>
          <div>
            <h3>{cheer.sender}</h3>
            <small class="muted">{cheer.sender_address}</small>
            <small class="muted">{words.day_and_time(cheer.sent_at)}</small>
          </div>
        </div>
      </article>
    }
  </div>
}

pub view CheerForm(race_id: Text, runner: Text) {
  <form
    class="card cheer-form"
    on.submit={
      await Server.cheers.send(race_id, form)
      form.reset()
      toasts.show("Your cheer is waiting for {runner}.", kind: :success)
    }
  >
    <hgroup><h2>"Cheer {runner} on"</h2><p>"Nobody else can read it."</p></hgroup>
    <div>
      <textarea
        name="text"
        aria-label="Your cheer"
        placeholder="Something to read at the next camp"
        required
      ></textarea>
    </div>
    <button><Icon name={icons.heart}/>"Send the cheer"</button>
  </form>
}
