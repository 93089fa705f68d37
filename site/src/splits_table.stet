// The diary itself: each marker that she has passed, the latest first.
import fields
import extra/data_table { Column }
import /share/course { Km }
import /share/race_time { RaceTime }
import /share/words
import /src/model/progress { Split }

pub data SplitRow { marker: Text, km: Km, at: RaceTime, elapsed: Int, pace: Int, notes: Text }

pub SplitRow is fields.Fields

pub view SplitsTable(start: RaceTime, splits: List<Split>) {
  live rows = splits.map(split => SplitRow {
    marker: split.marker.name,
    km: split.marker.km,
    at: split.at,
    elapsed: split.at.minute - start.minute,
    pace: split.pace,
    notes: split.notes.join(" · "),
  })

  live slowest = max(1, splits.map(split => split.pace).max() else 1)
  live table = data_table.table(@rows, row => "{row.km}", columns(splits), default_sort: "-km")

  <data_table.Table table={@table} label="Splits" class="splits">
    view cell(row, field) {
      match field {
        "km" => <span>{row.marker} <small class="muted">" {words.km(row.km)}"</small></span>
        "at" => "{words.day_and_time(row.at)}"
        "elapsed" => "{words.duration(row.elapsed)}"
        "pace" => <span class="pace">
          {words.pace(row.pace)} <span class="bar">
            <span style.width="{row.pace * 100 / @slowest}%"></span>
          </span>
        </span>
        else => "{row.notes}"
      }
    }
  </data_table.Table>
  if splits.size > 25 { <data_table.Footer table={@table}/> }
}

fn columns(splits: [Split]) -> List<Column> {
  var listed: List<Column> = [
    data_table.column("km", "Marker"),
    data_table.column("at", "Time"),
    data_table.column("elapsed", "Since the start"),
    data_table.column("pace", "Pace of the leg"),
  ]

  if splits.any(split => not split.notes.is_empty()) {
    listed.push(data_table.column("notes", "Notes", sortable: false, cell_class: "wrap"))
  }

  listed
}
