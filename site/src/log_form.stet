// The form that logs a time, for the runner and her crew.
import calls
import form_state
import widgets/toasts
import /share/race_time { RaceTime }
import /src/entries
import /src/model/entry { Note, Sighting }
import /src/races { Setup }
import ./controls { Field, TimeField }
import ./marker_options { MarkerOptions }
import ./server_clock

// "Passed at" is blank until the server has first told the page the time.
data TypedSighting { marker_id: Int, at: RaceTime?, note: Note }

pub view LogForm(race_id: Text, setup: Setup, on.save) {
  live now = server_clock.now(setup.details.utc_offset)

  // What "Passed at" holds once someone has typed in it or pressed the button. While this is none,
  // the field follows the clock.
  var entered: Text? = none

  fn time_to_log(in_field: RaceTime?) -> RaceTime {
    if @entered is not none and in_field is some(at) { return at }
    (await server_clock.at_press(setup.details.utc_offset))
      else fail calls.invalid("The race clock can't be reached, so type the time.", field: "at")
  }

  // If the save fails, the time stays entered for the next try, which may be hours later.
  fn log(sighting: TypedSighting) {
    at = await time_to_log(sighting.at)
    @entered = "{at}"
    await remember_unsent(at)
    _ = await Server.entries.log(race_id, Sighting {
      marker_id: sighting.marker_id,
      at,
      note: sighting.note,
    })

    await forget_unsent()
  }

  // allow(unchecked-edit): This only adds a time, and suggests the present one.
  <form
    id="log-form"
    class="card log-form"
    on.submit={
      await log(form)
      form.reset()
      @entered = none
      toasts.show("The time is saved.", kind: :success)
      await on.save()
    }
  >
    <hgroup>
      <h2>"Log a time"</h2>
      <p>
        "Late or out of order is fine. The race clock says "
        <time>{@now?.clock_face() else "…"}</time> "."
      </p>
      if setup.markers.any(marker => marker.camp is not none) {
        <p>"At a camp, log the arrival, not the departure."</p>
      }
    </hgroup>
    <div>
      <label>
        "Which marker"
        <select name="marker_id" required>
          <option value="">"Choose…"</option>
          <MarkerOptions markers={setup.markers}/>
        </select>
      </label>
    </div>
    <TimeField
      label="Passed at"
      name="at"
      value={@entered else @now?.text() else ""}
      required={@now is not none}
      on.input={@entered = value}
    />
    <Field label="Note" name="note" placeholder="How is it going?" autocomplete="off"/>
    <button class="primary">"Log the time"</button>
  </form>
}

// After a reload, Stet quotes what was typed and not saved. This has it take the time of a press
// for typing too. Typing what a field already shows does nothing, so it's emptied first.
fn remember_unsent(at: RaceTime) {
  await forget_unsent()
  await form_state.enter("log-form", "at", "{at}")
}

// Stet quotes no empty field. Without this, resetting the form would quote a time that was saved.
fn forget_unsent() { await form_state.enter("log-form", "at", "") }
