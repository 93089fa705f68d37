// What a crew pass adds to a follower's screen.
import extra/data_table
import /share/stages { Point }
import /src/following { Diary, OwnEntry }
import /src/races { Setup }
import ./entry_forms { LogForm }
import ./entry_table { EntryRow, EntryTable }

pub view CrewDesk(race_id: Text, diary: Diary) {
  live markers = diary.setup.markers
  live rows = diary.own_entries.map(own => row_for(diary.setup, own))
  live has_marks = @rows.any(row => row.standing is not none)

  <LogForm race_id={race_id} setup={diary.setup}/>
  <details class="card own-entries">
    <summary>"Times you've logged ({@rows.size})"</summary>
    <p class="muted">
      "A time isn't listed here if it's in a private stretch, or if the runner has changed it. It's still saved."
    </p>
    <EntryTable
      race_id={race_id}
      markers={@markers}
      rows={@rows}
      more_columns={if @has_marks { [data_table.column("standing", "Status")] } else { [] }}
    />
  </details>
}

fn row_for(setup: Setup, own: OwnEntry) -> EntryRow {
  row = EntryRow(setup.markers, own.id, own.sighting)
  fits = stages.fits(setup.details.start, setup.markers, Point { at: own.sighting.at, km: row.km })
  EntryRow { ..row, standing: if fits { none } else { :outside_stage } }
}
