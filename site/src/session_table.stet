// A table of sessions, whose rows the server searches, sorts and sends a page at a time.
import icons { Icon }
import locale
import extra/data_table { DataTable, FilterOption, Query, ServerPage }
import ../../share/conditions { Tide, Wind }
import ../../src/logbook { ShownSession, Subject }
import ./marks { Stars, WindArrow }
import ./wording

pub view SessionTable(
  found: ServerPage<ShownSession>,
  query: Query,
  subject: Subject,
  on.query: Query,
) {
  live columns = [
    data_table.column("date", "When"),
    match subject {
      :spot => data_table.column("spot_name", "Break", sortable: false)
      :author => data_table.column("author", "Surfer", sortable: false)
    },
    data_table.column("conditions.swell", "Swell"),
    data_table.column(
      "conditions.wind",
      "Wind",
      sortable: false,
      options: Wind.all.map(wind => FilterOption { value: wind.name, label: wind.label }),
    ),
    data_table.column(
      "conditions.tide",
      "Tide",
      sortable: false,
      options: Tide.all.map(tide => FilterOption { value: tide.name, label: tide.label }),
    ),
    data_table.column("rating", "Rating"),
    data_table.column("note", "Note", sortable: false, cell_class: "wrap"),
    data_table.actions_column("Edit"),
  ]

  live table = data_table.table(
    found.rows,
    row => row.id,
    @columns,
    query,
    default_sort: "-date",
    server_total: found.total,
    is_loading: found.query != query,
    on.query: on.query(value),
  )

  <DataTable table={@table} label="Sessions">
    view cell(session, field) { <SessionCell session={session} field={field}/> }
  </DataTable>
}

view SessionCell(session: ShownSession, field: Str) {
  live when = "{locale.date(session.date)}, {locale.time(session.time)}"

  match field {
    "date" => "{@when}"
    "spot_name" => <a href="/breaks/{session.spot_id}">{session.spot_name}</a>
    "author" => "{wording.author(session)}"
    "conditions.swell" => "{session.conditions.swell} m"
    "conditions.wind" => <span>
      <WindArrow wind={session.conditions.wind}/>" {session.conditions.wind.short}"
    </span>
    "conditions.tide" => "{session.conditions.tide.label}"
    "rating" => <Stars rating={session.rating}/>
    "note" => "{session.note}"
    else => {
      if session.is_mine {
        <a href="/logbook/{session.id}" aria-label="Edit {@when}"><Icon name={icons.pencil}/></a>
      }
    }
  }
}
