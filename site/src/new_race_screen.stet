// Setting up a race.
import router
import /share/race_time { UtcOffset }
import /share/words
import /src/races
import ./controls { Field, FormButtons, TimeField }
import ./layout { Narrow }
import ./server_clock

view NewRaceScreen() at "/new" in Narrow {
  <title>"New race"</title>
  <hgroup>
    <h1>"New race"</h1>
    <p>"Nobody else can see it until you give them a pass."</p>
  </hgroup>
  <form
    class="card"
    on.submit={
      id = await Server.races.create(form)
      router.push("/races/{id}/passes")
    }
  >
    <Field label="Name of the race" name="name" required autofocus/>
    <div class="fields">
      <TimeField label="Start" name="start" required/>
      <label>"Race clock" <select name="utc_offset" value="0"><ClockOptions/></select></label>
    </div>
    <small class="muted">
      "Everyone types and reads times on the race clock, wherever they are."
    </small>
    <div class="fields">
      <Field label="Distance (km)" name="distance" inputmode="decimal" required/>
      <Field label="A marker every (km)" name="spacing" inputmode="decimal" value="10" required/>
    </div>
    <small class="muted">"You can rename the markers and move them afterward."</small>
    <FormButtons label="Create the race" on.cancel={router.push("/")}/>
  </form>
}

// Each says what it reads now, since that's easier to check than an offset.
pub view ClockOptions() {
  for quarters in -48..=56 if quarters % 2 == 0 or odd_offsets.has(quarters * 15) {
    offset = UtcOffset.of(quarters * 15) else continue
    <option value={offset}>
      {words.utc_offset(offset)}
      if server_clock.now(offset) is some(now) { " (now {now.clock_face()})" }
    </option>
  }
}

// Nepal, Eucla and the Chatham Islands aren't on a half hour.
const odd_offsets: [Int] = [345, 525, 765, 825]
