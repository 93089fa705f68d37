// What a crew pass adds to a follower's screen.
import page
import /src/following { Diary }
import ./entry_table { EntryRow, EntryTable }
import ./log_form { LogForm }

pub view CrewDesk(race_id: Text, diary: Diary, is_preview: Bool) {
  live markers = diary.setup.markers
  live rows = diary.own_entries.map(own => EntryRow(@markers, own.id, own.sighting, own.standing))
  live to_check = @rows.count(row => row.mark is :out_of_line | :outside_stage)

  <fieldset class="stack" disabled={is_preview}>
    <LogForm race_id={race_id} setup={diary.setup} on.save={await show_any_warning()}/>
  </fieldset>
  if @to_check > 0 {
    <p id="crew-warning" class="alert warning" role="alert">{warning_about(@to_check)}</p>
  }
  <details class="card own-entries">
    <summary>"Times you've logged ({@rows.size})"</summary>
    <p class="muted">
      "Each status goes by these times and any others that your pass shows. "
      "A time isn't listed here if it's in a private stretch, or if the runner has changed it. It's still saved."
    </p>
    <EntryTable race_id={race_id} markers={@markers} rows={@rows} is_read_only={is_preview}/>
  </details>
}

// On a phone, it would often be off the screen or under "The time is saved".
fn show_any_warning() {
  await next_draw()
  if page.exists("#crew-warning") { Window.scroll_into_view("crew-warning") }
}

fn warning_about(count: Int) -> Text {
  (verb, them) = if count == 1 { ("doesn't", "it") } else { ("don't", "them") }
  "{count.with_noun("time", "times")} of yours {verb} count. Please check {them} in “Times you've logged”, below."
}
