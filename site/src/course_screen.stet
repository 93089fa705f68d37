// Where the runner changes her race and its markers, or deletes it.
import calls
import editing { Draft }
import icons { Icon }
import router
import widgets/dialog
import widgets/toasts
import /share/words
import /src/races { Setup }
import ./clock_options { ClockOptions }
import ./controls { Field, IconButton, TimeField }
import ./race_layout { RaceLayout }

view CourseScreen(race_id: Text) at "/races/{race_id}/course" in RaceLayout {
  live setup = await Server.races.setup(race_id)
  var draft = Draft.of(@setup)

  <form
    class="card course"
    edits={edit @draft}
    key={race_id}
    on.submit={
      check_restarts(@draft)
      await Server.races.change(race_id, form)
      toasts.show("The course is saved.", kind: :success)
    }
  >
    <h2>"The race"</h2>
    <Field label="Name of the race" value={edit @draft.details.name} required/>
    <div class="fields">
      <TimeField label="Start" value={edit @draft.details.start} required/>
      <label>
        "Race clock" <select value={edit @draft.details.utc_offset}><ClockOptions/></select>
      </label>
    </div>
    if @draft.details.utc_offset.value() is some(chosen) and chosen != @setup.details.utc_offset {
      <ClockWarning minutes_ahead={chosen - @setup.details.utc_offset}/>
    }
    <hgroup>
      <h2>"Markers"</h2>
      <p>"They're put in order when you save. The farthest is the finish."</p>
      <p>
        "In a stage race, tick each camp, and give its restart on the race clock. Everyone with a current pass sees your camps and restarts."
      </p>
    </hgroup>
    <MarkerFields setup={edit @draft}/>
    <footer>
      <button type="button" on.click={@draft.markers.add().id.set(Random.below(1 << 50))}>
        <Icon name={icons.plus}/>"Add a marker"
      </button>
      <button class="primary">"Save"</button>
    </footer>
  </form>
  <DeleteRace race_id={race_id} name={@setup.details.name}/>
}

// The form would refuse a blank restart by itself, but wouldn't name the camp.
fn check_restarts(draft: Draft<Setup>) {
  for marker in draft.markers {
    if marker.camp.is_on() and marker.camp.restart.text().is_blank() {
      fail calls.invalid("{marker.name.text()} is a camp, so it needs a restart.")
    }
  }
}

view ClockWarning(minutes_ahead: Int) {
  live shift = words.duration(minutes_ahead.abs())

  <p class="alert warning" role="alert">
    "Logged times and private stretches will stay as they read. "
    if minutes_ahead > 0 {
      "So followers will see the times that are already logged {@shift} sooner, and every pass will end {@shift} sooner."
    } else {
      "So followers will see the times that are already logged {@shift} later, and every pass will end {@shift} later, even one that has just ended."
    }
  </p>
}

view MarkerFields(edit setup: Draft<Setup>) {
  <div class="markers">
    for i, marker in @setup.markers {
      <div class="marker">
        <div>
          <input aria-label="Name of marker {i + 1}" value={edit @setup.markers[i].name} required/>
        </div>
        <div>
          <span class="input">
            <input
              aria-label="Distance of marker {i + 1}"
              inputmode="decimal"
              value={edit @setup.markers[i].km}
              required
            />
            <span>"km"</span>
          </span>
        </div>
        <IconButton
          icon={icons.trash_2}
          verb="Remove"
          object="marker {i + 1}"
          on.click={_ = @setup.markers.remove(i)}
        />
        <div class="camp-fields">
          <label>
            <input
              type="checkbox"
              aria-label="Camp at marker {i + 1}"
              checked={edit @setup.markers[i].camp}
            />
            "Camp"
          </label>
          if marker.camp.is_on() {
            <TimeField
              label="Restart"
              aria-label="Restart from marker {i + 1}"
              value={edit @setup.markers[i].camp.restart}
            />
          }
        </div>
      </div>
    }
  </div>
}

view DeleteRace(race_id: Text, name: Text) {
  fn delete() {
    detail = "Its times, passes, private stretches and cheers go with it. This can't be undone."
    if await dialog.confirm(
      "Delete {name}?",
      detail: detail,
      accept: "Delete it",
      is_destructive: true,
    ) {
      await Server.races.delete(race_id)
      router.push("/")
    }
  }

  <div><button class="danger" on.click={await delete()}>"Delete this race"</button></div>
}
