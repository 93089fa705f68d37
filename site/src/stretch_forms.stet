// The dialogs that mark a private stretch and change one.
import editing { Draft }
import widgets/dialog
import /share/race_time { RaceTime }
import /src/model/race { RaceDetails }
import /src/stretches { HiddenFrom, OwnStretch, StretchDetails }
import ./controls { Field, FormButtons, TimeField }
import ./name_and_address { NameAndAddress }
import ./server_clock

// It suggests the next two hours of the race.
pub view NewStretchDialog(
  race_id: Text,
  details: RaceDetails,
  followers: List<HiddenFrom>,
  on.close,
) {
  var opened = Clock.monotonic()
  live opened_at = server_clock.at_instant(details.utc_offset, @opened)
  var draft = Draft<StretchDetails>.blank().preset((edit new) => {
    from = max(details.start, @opened_at else return)
    new.span.from.set(from)
    new.span.until.set(RaceTime.at_minute(from.minute + 120) else from)
  })

  <dialog.Dialog aria-label="Mark a private stretch" on.close={on.close()}>
    <form
      edits={edit @draft}
      key={race_id}
      on.submit={
        _ = await Server.stretches.add(race_id, form)
        on.close()
      }
    >
      <h2>"Mark a private stretch"</h2>
      <StretchFields stretch={edit @draft} followers={followers}/>
      <FormButtons label="Keep it private" on.cancel={on.close()}/>
    </form>
  </dialog.Dialog>
}

pub view StretchEditor(race_id: Text, own: OwnStretch, followers: List<HiddenFrom>, on.close) {
  var draft = Draft.of(own.details)

  <dialog.Dialog aria-label="Edit a private stretch" on.close={on.close()}>
    <form
      edits={edit @draft}
      key={own.id}
      on.submit={
        await Server.stretches.change(race_id, own.id, form)
        on.close()
      }
    >
      <h2>"Edit a private stretch"</h2>
      <StretchFields stretch={edit @draft} followers={followers}/>
      <FormButtons label="Save" on.cancel={on.close()}/>
    </form>
  </dialog.Dialog>
}

view StretchFields(edit stretch: Draft<StretchDetails>, followers: List<HiddenFrom>) {
  <div class="fields">
    <TimeField label="From" value={edit @stretch.span.from} required/>
    <TimeField label="Until" value={edit @stretch.span.until} required/>
  </div>
  <Field label="Reason (only you see this)" value={edit @stretch.reason} placeholder="Night camp"/>
  if not followers.is_empty() {
    <fieldset>
      <legend>"Hide it from everyone except"</legend>
      for follower in followers {
        <label>
          <input type="checkbox" value={follower.pass_id} checked={edit @stretch.open_to}/>
          <NameAndAddress name={follower.name} address={follower.address}/>
        </label>
      }
    </fieldset>
  }
}
