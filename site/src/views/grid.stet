// A trial's readings, with a column for each seabed and a row for each resting place.
import fields
import extra/data_table { Column }
import ../rules/seabed { stretch_count }
import ../rules/trial { Station, Trial, band_of, seabed_count, station_at }

data PlaceRow { place: Int }
PlaceRow is fields.Fields

const rows = List.filled_by(stretch_count, index => PlaceRow { place: index + 1 })

// A seabed's column has its number for a field.
fn all_columns() -> List<Column> {
  seabeds = List.filled_by(seabed_count, index => {
    data_table.column("{index + 1}", "Seabed {index + 1}", sortable: false, has_data: false)
  })

  [data_table.column("place", "Place", sortable: false)] + seabeds
}

pub view ReadingGrid(tried: Trial) {
  live table = data_table.table(rows, row => "{row.place}", all_columns())

  <data_table.Table table={@table} label="Readings" cards={false} class="readings">
    view cell(row, field) {
      if field.to_int() is some(seabed) {
        <Reading tried={tried} station={station_at(seabed, row.place)}/>
      } else {
        "{row.place}"
      }
    }
  </data_table.Table>
}

view Reading(tried: Trial, station: Station) {
  reading = tried.readings[station]

  <div class="cell band-{band_of(reading.strength).name}">
    <b>"{reading.strength}% "</b>
    <small>{reading.sign.clue.name}</small>
  </div>
}
