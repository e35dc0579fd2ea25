// Every line of the logbook, with the newest first. This is where a mistake is struck out.
import fields
import locale
import time
import extra/data_table { DataTable, Query, Sort }
import ../calendar
import ../rules/logbook { Event, Line }
import ../rules/water_reasons
import ../store
import ../words
import ./correct_button { CorrectButton }

data Row {
  position: Size,
  day: time.Date,
  kind: Text,
  what: Text,
  note: Text,
  is_struck: Bool,
  is_void: Bool,
}

Row is fields.Fields

table kind_of(event: Event) -> Str {
  :moved(_, _) or :cleared(_) or :gone(_) => "Move"
  :plumbed(_, _)                          => "Water loop"
  :net(_, _)                              => "Net"
  :fell_sick(_) or :recovered(_)          => "Health"
  :disinfected(_)                         => "Disinfection"
}

fn row_of(position: Size, line: Line) -> Row {
  Row {
    position,
    day: calendar.date_of(line.entry.day),
    kind: kind_of(line.entry.event),
    what: words.event(line.entry.event),
    note: line.entry.note,
    is_struck: line.is_struck,
    is_void: water_reasons.is_void_disinfection(store.board.record, store.room.lines, position),
  }
}

pub view LogTable() {
  var query = Query {}

  // Whichever way the table is sorted, it leaves a day's lines in the order that it's given them.
  live logged = List.filled_by(store.room.lines.size, at => row_of(at, store.room.lines[at]))
  live is_oldest_first =
    data_table.read_sorts(@query.sort).has(Sort { field: "day", is_descending: false })
  live rows = if @is_oldest_first { @logged } else { @logged.reversed() }
  live columns = [
    data_table.column("day", "Day"),
    data_table.column("kind", "Kind", filter: true),
    data_table.column("what", "What happened", cell_class: "wrap"),
    data_table.column("note", "Note", sortable: false, cell_class: "wrap"),
    data_table.actions_column("Correct", width: 120),
  ]
  live table = data_table.table(
    @rows,
    row => "{row.position}",
    @columns,
    @query,
    default_sort: "-day",
    on.query: @query = value,
  )

  <section class="panel logbook">
    <p class="muted">
      "The whole board is worked out from these lines. Strike out a mistake, and it's as if it had never been entered."
    </p>
    <DataTable table={@table} label="Logbook" empty="Nothing has been logged yet.">
      view cell(row, field) {
        match field {
          "day" => "{locale.date(row.day)}"
          "what" => {
            if row.is_struck { <del>{row.what}</del> } else { {row.what} }
            if row.is_void {
              " " <span class="cost" data-weight="delay">"Doesn't count"</span>
            }
          }
          "actions" => <CorrectButton position={row.position}/>
          else => "{@table.cell_text(row, field)}"
        }
      }
    </DataTable>
  </section>
}
