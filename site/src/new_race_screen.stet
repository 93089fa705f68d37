// Setting up a race.
import router
import /src/races
import ./clock_options { ClockOptions }
import ./controls { Field, FormButtons, TimeField }
import ./layout { Narrow }

view NewRaceScreen() at "/new" in Narrow {
  <title>"New race"</title>
  <hgroup>
    <h1>"New race"</h1>
    <p>"Nobody else can see it until you give them a pass."</p>
  </hgroup>
  <form
    class="card"
    on.submit={
      id = await Server.races.create(form)
      router.push("/races/{id}/passes")
    }
  >
    <Field label="Name of the race" name="name" required autofocus/>
    <div class="fields">
      <TimeField label="Start" name="start" required/>
      <label>"Race clock" <select name="utc_offset" value="0"><ClockOptions/></select></label>
    </div>
    <small class="muted">
      "Everyone types and reads times on the race clock, wherever they are."
    </small>
    <div class="fields">
      <Field label="Distance (km)" name="distance" inputmode="decimal" required/>
      <Field label="A marker every (km)" name="spacing" inputmode="decimal" value="10" required/>
    </div>
    <small class="muted">"You can rename the markers and move them afterward."</small>
    <FormButtons label="Create the race" on.cancel={router.push("/")}/>
  </form>
}
