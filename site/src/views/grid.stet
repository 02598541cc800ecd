// A trial's readings, with a column for each seabed and a row for each resting place.
import fields
import extra/data_table { Column }
import extra/data_table/cells { Cell }
import ../rules/bests
import ../rules/seabed { stretch_count }
import ../rules/trial {
  Station, Trial, band_of, place_number_of, seabed_count, seabed_of, station_at,
}
import ../state/sea

data PlaceRow { place_number: Int }
PlaceRow is fields.Fields

const rows = List.filled_by(stretch_count, index => PlaceRow { place_number: index + 1 })

// A seabed's column has its number for a field.
fn all_columns() -> List<Column> {
  seabeds = List.filled_by(seabed_count, index => {
    data_table.column("{index + 1}", "Seabed {index + 1}", sortable: false, has_data: false)
  })

  [data_table.column("place_number", "Place", sortable: false)] + seabeds
}

const last_cell = Cell { line: stretch_count - 1, column: seabed_count - 1 }

pub view ReadingGrid(tried: Trial, rival: Trial?) {
  live table = data_table.table(rows, row => "{row.place_number}", all_columns())

  // Tab stops only at this reading, and the arrow keys go to the others.
  var current: Station = 0

  fn move_focus(event: KeyEvent) {
    if event.alt { return }
    move = cells.move_for(event.key, event.ctrl or event.meta, false) else return
    event.prevent_default()
    from = Cell { line: place_number_of(@current) - 1, column: seabed_of(@current) - 1 }
    to = from.after(move, last_cell, stretch_count)
    Window.focus("reading-{station_at(to.column + 1, to.line + 1)}")
  }

  <data_table.Table table={@table} label="Readings" cards={false} class="readings" tabindex="-1">
    view cell(row, field) {
      if field.to_int() is some(seabed) {
        station = station_at(seabed, row.place_number)
        <Reading
          tried={tried}
          rival={rival}
          station={station}
          tabindex={if station == @current { 0 } else { -1 }}
          on.focus={@current = station}
          on.keydown={move_focus(event)}
        />
      } else {
        "{row.place_number}"
      }
    }
  </data_table.Table>
}

view Reading(tried: Trial, rival: Trial?, station: Station, ...button) {
  reading = tried.readings[station]

  <button
    id="reading-{station}"
    class="plain cell band-{band_of(reading.strength).name}"
    aria-description="Practice on seabed {seabed_of(station)} at place {place_number_of(station)}"
    aria-pressed={sea.examined == station}
    on.click={sea.examine(station)}
    ...
  >
    <b>"{reading.strength}% "</b>
    <small>
      {reading.sign.clue.name}
      if rival is some(best) {
        <b class="difference">" {signed(bests.difference(tried, best, station))}"</b>
      }
    </small>
  </button>
}

fn signed(difference: Int) -> Text {
  sign = if difference > 0 { "+" } else if difference < 0 { "−" } else { "±" }
  "{sign}{difference.abs()}"
}
