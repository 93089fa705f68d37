// The forms that log a time and correct one.
import calls
import editing { Draft }
import form_state
import icons
import widgets/dialog
import widgets/toasts
import /share/course { Markers }
import /share/race_time { RaceTime }
import /share/words
import /src/entries
import /src/model/entry { Note, Sighting }
import /src/races { Setup }
import ./controls { Field, FormButtons, IconButton, TimeField }
import ./server_clock

// "Passed at" is blank until the server has first told the page the time.
data TypedSighting { marker_id: Int, at: RaceTime?, note: Note }

pub view LogForm(race_id: Text, setup: Setup, on.save) {
  live now = server_clock.now(setup.details.utc_offset)
  live suggested = @now?.text() else ""

  // The suggestion stops once a time is entered. A field whose default catches up with its entry
  // would forget that, and follow the clock again.
  var stopped_at: Text? = none

  fn log(sighting: TypedSighting) {
    TypedSighting { marker_id, at, note } = sighting
    passed = if @stopped_at is not none and at is some(entered) {
      entered
    } else {
      (await server_clock.at_press(setup.details.utc_offset))
        else fail calls.invalid("The race clock can't be reached, so type the time.", field: "at")
    }

    await hold_time(passed)
    _ = await Server.entries.log(race_id, Sighting { marker_id, at: passed, note })
  }

  // allow(unchecked-edit): This only adds a time, and suggests the present one.
  <form
    id="log-form"
    class="card log-form"
    on.submit={
      await log(form)
      await release_time()
      form.reset()
      @stopped_at = none
      toasts.show("The time is saved.", kind: :success)
      await on.save()
    }
  >
    <hgroup>
      <h2>"Log a time"</h2>
      <p>
        "Late or out of order is fine. The race clock says "
        <time>{@now?.clock_face() else "…"}</time> "."
      </p>
      if setup.markers.any(marker => marker.camp is not none) {
        <p>"At a camp, log the arrival, not the departure."</p>
      }
    </hgroup>
    <div>
      <label>
        "Which marker"
        <select name="marker_id" required>
          <option value="">"Choose…"</option>
          <MarkerOptions markers={setup.markers}/>
        </select>
      </label>
    </div>
    <TimeField
      label="Passed at"
      name="at"
      value={@stopped_at else @suggested}
      required={@now is not none}
      on.input={@stopped_at = @stopped_at else @suggested}
    />
    <Field label="Note" name="note" placeholder="How is it going?" autocomplete="off"/>
    <button class="primary">"Log the time"</button>
  </form>
}

// "Passed at" follows the clock until something is entered in it. This enters the time that's being
// sent, so that it's still there if the save fails and is tried again hours later.
fn hold_time(at: RaceTime) {
  await form_state.enter("log-form", "at", "")  // Entering what a field already shows does nothing.
  await form_state.enter("log-form", "at", "{at}")
}

// That counts as typing since the press, which a reset would quote as if it hadn't been saved.
fn release_time() { await form_state.enter("log-form", "at", "") }

view MarkerOptions(markers: Markers) {
  for marker in markers {
    <option value={marker.id}>"{marker.name} ({words.km(marker.km)})"</option>
  }
}

// The buttons at the end of an entry's row. `label` tells it from the others.
pub view EntryActions(
  race_id: Text,
  id: Text,
  sighting: Sighting,
  label: Text,
  is_disabled: Bool,
  on.correct,
) {
  live decision = calls.deciding_on(sighting)

  fn remove() {
    if await dialog.confirm("Remove {label}?", accept: "Remove", is_destructive: true) {
      await Server.entries.remove(race_id, id, @decision.seen)
    }
  }

  <div class="row-buttons">
    <IconButton
      icon={icons.pencil}
      verb="Correct"
      object={label}
      disabled={is_disabled}
      on.click={on.correct()}
    />
    <IconButton
      icon={icons.trash_2}
      verb="Remove"
      object={label}
      disabled={is_disabled}
      on.click={await remove()}
    />
  </div>
}

pub view EntryEditor(race_id: Text, markers: Markers, id: Text, sighting: Sighting, on.close) {
  var draft = Draft.of(sighting)

  <dialog.Dialog aria-label="Correct a time" on.close={on.close()}>
    <form
      edits={edit @draft}
      key={id}
      on.submit={
        await Server.entries.correct(race_id, id, form)
        on.close()
      }
    >
      <h2>"Correct a time"</h2>
      <label>
        "Right marker"
        <select value={edit @draft.marker_id}><MarkerOptions markers={markers}/></select>
      </label>
      <TimeField label="Right time" value={edit @draft.at} required/>
      <label>"Its note" <textarea value={edit @draft.note}></textarea></label>
      <FormButtons label="Save" on.cancel={on.close()}/>
    </form>
  </dialog.Dialog>
}
