// Correcting a logged time, and removing one.
import calls
import editing { Draft }
import icons
import widgets/dialog
import /share/course { Markers }
import /src/entries
import /src/model/entry { Sighting }
import ./controls { FormButtons, IconButton, TimeField }
import ./marker_options { MarkerOptions }

// The buttons at the end of an entry's row. `label` tells it from the others.
pub view EntryActions(
  race_id: Text,
  id: Text,
  sighting: Sighting,
  label: Text,
  is_disabled: Bool,
  on.correct,
) {
  live decision = calls.deciding_on(sighting)

  fn remove() {
    if await dialog.confirm("Remove {label}?", accept: "Remove", is_destructive: true) {
      await Server.entries.remove(race_id, id, @decision.seen)
    }
  }

  <div class="row-buttons">
    <IconButton
      icon={icons.pencil}
      verb="Correct"
      object={label}
      disabled={is_disabled}
      on.click={on.correct()}
    />
    <IconButton
      icon={icons.trash_2}
      verb="Remove"
      object={label}
      disabled={is_disabled}
      on.click={await remove()}
    />
  </div>
}

pub view EntryEditor(race_id: Text, markers: Markers, id: Text, sighting: Sighting, on.close) {
  var draft = Draft.of(sighting)

  <dialog.Dialog aria-label="Correct a time" on.close={on.close()}>
    <form
      edits={edit @draft}
      key={id}
      on.submit={
        await Server.entries.correct(race_id, id, form)
        on.close()
      }
    >
      <h2>"Correct a time"</h2>
      <label>
        "Right marker"
        <select value={edit @draft.marker_id}><MarkerOptions markers={markers}/></select>
      </label>
      <TimeField label="Right time" value={edit @draft.at} required/>
      <label>"Its note" <textarea value={edit @draft.note}></textarea></label>
      <FormButtons label="Save" on.cancel={on.close()}/>
    </form>
  </dialog.Dialog>
}
