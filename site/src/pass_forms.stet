// The dialogs that give a pass and change one.
import editing { Draft }
import widgets/dialog
import /share/race_time { RaceTime }
import /share/words
import /src/model/pass { PassKind, Terms }
import /src/passes { GivenPass }
import ./controls { Field, FormButtons }
import ./server_clock

// In minutes.
const usual_delays: [Int] = [
  0, 5, 15, 30, 45, 60, 90, 120, 180, 240, 360, 480, 720, 1440, 2880, 4320, 10_080,
]

table kind_label(kind: PassKind) -> Str {
  :crew    => "Crew"
  :family  => "Family"
  :sponsor => "Sponsor"
}

pub view KindBadge(kind: PassKind) {
  <span class="badge hue-{Int(kind) + 1}">{kind_label(kind)}</span>
}

pub view NewPassDialog(race_id: Text, start: RaceTime, on.close) {
  live today_in_utc = (server_clock.now(0) else start).date()
  var draft = Draft<Terms>.blank().preset((edit new) => {
    new.kind.set(:family)
    new.delay.set(60)
    new.last_day.set(max(start.date(), @today_in_utc).plus_days(14) else start.date())
  })

  <dialog.Dialog aria-label="Give a pass" on.close={on.close()}>
    <form
      edits={edit @draft}
      key={race_id}
      on.submit={
        _ = await Server.passes.give(race_id, form)
        on.close()
      }
    >
      <h2>"Give a pass"</h2>
      <p class="muted">
        "Your race arrives as an offer when they join or sign in with this address, and they'll see the address that you sign in with. We don't email them, so copy the invitation from their pass."
      </p>
      <Field label="Their email" name="address" type="email" required autofocus/>
      <TermsFields terms={edit @draft}/>
      <FormButtons label="Give the pass" on.cancel={on.close()}/>
    </form>
  </dialog.Dialog>
}

pub view PassEditor(race_id: Text, given: GivenPass, on.close) {
  var draft = Draft.of(given.terms)

  <dialog.Dialog aria-label="Edit a pass" on.close={on.close()}>
    <form
      edits={edit @draft}
      key={given.id}
      on.submit={
        await Server.passes.change(race_id, given.id, form)
        on.close()
      }
    >
      <h2>"The pass for {given.address}"</h2>
      <TermsFields terms={edit @draft}/>
      <FormButtons label="Save" on.cancel={on.close()}/>
    </form>
  </dialog.Dialog>
}

view TermsFields(edit terms: Draft<Terms>) {
  <div class="fields">
    <Field label="Their name" value={edit @terms.name} required/>
    <label>
      "Kind of pass"
      <select value={edit @terms.kind}>
        for kind in PassKind.all {
          <option value={kind.name}>
            {kind_label(kind)} if kind is :crew { " (can log times)" }
          </option>
        }
      </select>
    </label>
    <label>
      "Delay"
      <select value={edit @terms.delay}>
        for minutes in usual_delays { <option value={minutes}>{words.delay(minutes)}</option> }
        if @terms.delay.value() is some(saved) and not usual_delays.has(saved) {
          <option value={saved}>{words.delay(saved)}</option>
        }
      </select>
    </label>
    <Field label="Last day" type="date" value={edit @terms.last_day} required/>
  </div>
  <label>
    <input type="checkbox" checked={edit @terms.shows_notes}/> "Show them the notes on each time"
  </label>
}
