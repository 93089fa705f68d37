// A table of the entries that someone may correct.
import fields
import extra/data_table { Column }
import /share/course { Km, Markers }
import /share/words
import /src/model/entry { Sighting }
import /src/model/marks { Mark }
import ./entry_forms { EntryActions, EntryEditor }
import ./name_and_address { NameAndAddress }
import ./page_buttons { PageButtons }

pub data Author { name: Text, address: Text }

// Crew only list their own times, so their rows have no author.
pub data EntryRow {
  id: Text,
  marker: Text,
  km: Km,
  sighting: Sighting,
  mark: Mark,
  author: Author?,
}

pub EntryRow is fields.Fields

pub fn EntryRow.new(
  markers: Markers,
  id: Str,
  sighting: Sighting,
  mark: Mark,
  author: Author? = none,
) -> EntryRow {
  marker = markers.first_where(it => it.id == sighting.marker_id)
  EntryRow { id, marker: marker?.name else "", km: marker?.km else 0.0, sighting, mark, author }
}

pub view EntryTable(
  race_id: Text,
  markers: Markers,
  rows: List<EntryRow>,
  shows_authors: Bool = false,
  is_read_only: Bool = false,
) {
  live table =
    data_table.table(rows, row => row.id, columns(shows_authors), default_sort: "-sighting.at")
  var correcting_id: Text? = none
  live correcting = rows.first_where(it => it.id == @correcting_id)

  // A time leaves the crew's list while it's private, and mustn't come back with its dialog open.
  task forget_correction {
    run while @correcting is none

    @correcting_id = none
  }

  <data_table.Table table={@table} label="Logged times" empty="No times yet." class="entries">
    view cell(row, field) {
      when = words.day_and_time(row.sighting.at)
      match field {
        "km" => <span>{row.marker} <small class="muted">" {words.km(row.km)}"</small></span>
        "sighting.at" => "{when}"
        "author.name" => if row.author is some(author) {
          <NameAndAddress name={author.name} address={author.address}/>
        }
        "mark" => <MarkBadge mark={row.mark}/>
        "actions" => <EntryActions
          race_id={race_id}
          id={row.id}
          sighting={row.sighting}
          label="{row.marker} on {when}"
          is_disabled={is_read_only}
          on.correct={@correcting_id = row.id}
        />
        else => "{@table.cell_text(row, field)}"
      }
    }
  </data_table.Table>
  <PageButtons table={@table}/>

  // This isn't drawn in its row, which someone else's time can push onto another page.
  if @correcting is some(row) {
    <EntryEditor
      race_id={race_id}
      markers={markers}
      id={row.id}
      sighting={row.sighting}
      on.close={@correcting_id = none}
    />
  }
}

fn columns(shows_authors: Bool) -> List<Column> {
  var listed: List<Column> = [
    data_table.column("km", "Marker"),
    data_table.column("sighting.at", "Time"),
    data_table.column("sighting.note", "Notes", sortable: false, cell_class: "wrap"),
  ]

  if shows_authors {
    listed.push(data_table.column("author.name", "Logged by", cell_class: "wrap"))
  }

  listed.push(data_table.column("mark", "Status"))
  listed.push(data_table.actions_column("Actions", width: 96))
  listed
}

view MarkBadge(mark: Mark) {
  match mark {
    :counted => <span class="status success">"Counted"</span>
    :spare => <span class="status">"Another time counts"</span>
    :out_of_line => <span class="status danger">"Doesn't fit"</span>
    :outside_stage => <span class="status warning">"Outside its stage"</span>
  }
}
