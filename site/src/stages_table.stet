// Each stage, from the first to the last.
import fields
import extra/data_table { Column }
import /share/words
import /src/model/arrivals { Stage }
import ./page_buttons { PageButtons }
import ./stage_words

// `number` counts from 1.
pub data StageRow { number: Int }

pub StageRow is fields.Fields

pub view StagesTable(stages: List<Stage>) {
  live rows = List.filled_by(stages.size, i => StageRow { number: i + 1 })
  live table = data_table.table(@rows, row => "{row.number}", columns())

  <data_table.Table table={@table} label="Stages" class="stages">
    view cell(row, field) {
      stage = stages.get(row.number - 1) else return
      match field {
        "number" => <span>"{row.number}. To {stage.end.name}"</span>
        "length" => "{words.km(stage.end.km - stage.start.km)}"
        "start" => "{words.day_and_time(stage.start.at)}"
        "arrival" => <ArrivalCell stage={stage}/>
        "time" => if stage.arrival is :reached(_, minutes, _) { "{words.duration(minutes)}" }
        else => if stage.arrival is :reached(_, _, pace) { "{words.pace(pace)}" }
      }
    }
  </data_table.Table>
  <PageButtons table={@table}/>
}

// Stages only make sense in their own order, so no column sorts.
fn columns() -> List<Column> {
  [
    data_table.column("number", "Stage", sortable: false, cell_class: "wrap"),
    data_table.column("length", "Length", has_data: false),
    data_table.column("start", "Start", has_data: false),
    data_table.column("arrival", "Arrival", has_data: false),
    data_table.column("time", "Time", has_data: false),
    data_table.column("pace", "Pace", has_data: false),
  ]
}

view ArrivalCell(stage: Stage) {
  match stage.arrival {
    :reached(at, _, _) => "{words.day_and_time(at)}"
    :estimated(at, _) => <span>
      {words.day_and_time(at)} <small class="muted">
        " estimated{stage_words.lateness(stage)}"
      </small>
    </span>
    :no_time => <span class="muted">"No time"</span>
    :unknown => ""
  }
}
