// The diary itself: each marker that she has passed, the latest first.
import fields
import extra/data_table { Column }
import /share/course { Km }
import /share/race_time { RaceTime }
import /share/words
import /src/model/legs { Split }
import ./page_buttons { PageButtons }
import ./stage_words

pub data SplitRow {
  marker: Text,
  km: Km,
  at: RaceTime,
  running: Int,
  running_text: Text,
  pace: Int,
  notes: Text,
}

pub SplitRow is fields.Fields

pub view SplitsTable(splits: List<Split>, has_camps: Bool) {
  live rows = splits.map(split => SplitRow {
    marker: split.marker.name,
    km: split.marker.km,
    at: split.at,
    running: split.running,
    running_text: stage_words.running_time(split.running, split),
    pace: split.pace,
    notes: split.notes.join(" · "),
  })

  live slowest = max(1, splits.map(split => split.pace).max() else 1)
  live table =
    data_table.table(@rows, row => "{row.km}", columns(splits, has_camps), default_sort: "-km")

  <data_table.Table table={@table} label="Splits" class="splits">
    view cell(row, field) {
      match field {
        "km" => <span>{row.marker} <small class="muted">" {words.km(row.km)}"</small></span>
        "at" => "{words.day_and_time(row.at)}"
        "running" => "{row.running_text}"
        "pace" => <span class="pace">
          {words.pace(row.pace)} <span class="bar">
            <span style.width="{row.pace * 100 / @slowest}%"></span>
          </span>
        </span>
        else => "{row.notes}"
      }
    }
  </data_table.Table>
  <PageButtons table={@table}/>
}

fn columns(splits: [Split], has_camps: Bool) -> List<Column> {
  var listed: List<Column> = [
    data_table.column("km", "Marker"),
    data_table.column("at", "Time"),
    data_table.column("running", if has_camps { "Running time" } else { "Since the start" }),
    data_table.column("pace", "Pace of the leg"),
  ]

  if splits.any(split => not split.notes.is_empty()) {
    listed.push(data_table.column("notes", "Notes", sortable: false, cell_class: "wrap"))
  }

  listed
}
