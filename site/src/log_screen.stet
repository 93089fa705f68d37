// Every time that has been logged, for the runner.
import /src/entries
import /src/races
import ./entry_table { Author, EntryRow, EntryTable }
import ./log_form { LogForm }
import ./race_layout { RaceLayout }

view LogScreen(race_id: Text) at "/races/{race_id}/log" in RaceLayout {
  live setup = await Server.races.setup(race_id)
  live lines = await Server.entries.list(race_id)
  live out_of_line = @lines.count(line => line.standing is :out_of_line)
  live outside_stage = @lines.count(line => line.standing is :outside_stage)
  live rows = @lines.map(line => {
    author = Author { name: line.author, address: line.author_address }
    EntryRow(@setup.markers, line.id, line.sighting, line.standing, author: author)
  })

  <LogForm race_id={race_id} setup={@setup}/>
  if @out_of_line > 0 {
    <p class="alert warning">
      "Your figures leave out {@out_of_line.with_noun("time", "times")} that would have you running backward. Check the times on either side too, since one of those may be the slip."
    </p>
  }
  if @outside_stage > 0 {
    <p class="alert warning">
      "Your figures leave out {@outside_stage.with_noun("time", "times")} marked “Outside its stage”. If the schedule has slipped, move the restart on the Course screen."
    </p>
  }
  <div class="card stack">
    <h2>"Every logged time"</h2>
    <EntryTable race_id={race_id} markers={@setup.markers} rows={@rows} shows_authors={true}/>
  </div>
}
