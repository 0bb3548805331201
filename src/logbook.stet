// Every run that has been reported, to search or to download.
import calls
import csv
import fields
import text_search
import extra/data_table { Query, ServerPage }
import server/backend { User }
import ../share/measures { Efficiency, Power, Pressure, Smoothness }
import ./account { name_of }
import ./runs { Status }
import ./state { as_member, Member, State }

pub data Entry {
  id: Text,
  turbine_id: Text,
  turbine: Text,
  pressure: Pressure,
  power: Power,
  efficiency: Efficiency,
  smoothness: Smoothness,
  status: Status,
  author: Text,
  reported_at: Moment,
  note: Text,
}

pub Entry is fields.Fields

export query page(user: User, db: State, query: Query) -> ServerPage<Entry> {
  query.page_of(matching(db, as_member(user), query))
}

// All the runs that the query matches, and not just one page of them.
export query spreadsheet(user: User, db: State, query: Query) -> Text {
  var sheet = csv.Writer.for_people(',')
  sheet.write_row([
    "Turbine", "Pressure (kPa)", "Power (kW)", "Efficiency (%)", "Running", "Status", "Engineer",
    "Reported", "Note",
  ])
  for entry in matching(db, as_member(user), query) {
    sheet.write_row([
      entry.turbine,
      "{entry.pressure}",
      "{entry.power}",
      "{entry.efficiency}",
      entry.smoothness.name,
      entry.status.name,
      entry.author,
      "{entry.reported_at}",
      entry.note,
    ])
  }

  sheet.take_text()
}

// The work of reading a query grows with the square of its length. These leave room to search for a
// whole note with its turbine and its author, and to tick hundreds of turbines and pressures.
const max_search_chars = 500
const max_choice_bytes = 16_000

fn matching(db: State, member: Member, query: Query) -> List<Entry> {
  if query.search.char_count() > max_search_chars {
    fail calls.invalid("Keep a search to {max_search_chars} characters.")
  }

  if query.filter.size + query.sort.size > max_choice_bytes {
    fail calls.invalid("That's too many filters.")
  }

  var found = entries(db, member)
  for word in query.search_words() {
    found.retain(entry => text_search.contains("{entry.turbine} {entry.author} {entry.note}", word))
  }

  narrow(edit found, query.filter_values("turbine"), entry => entry.turbine_id)
  narrow(edit found, query.filter_values("pressure"), entry => "{entry.pressure}")
  narrow(edit found, query.filter_values("smoothness"), entry => entry.smoothness.name)
  narrow(edit found, query.filter_values("status"), entry => entry.status.name)

  order = query.order("-reported_at")
  sort(edit found, order.field)
  if order.is_descending { found.reverse() }
  found
}

fn narrow(edit found: List<Entry>, wanted: [Text], value_of: fn(Entry) -> Text) {
  if not wanted.is_empty() { found.retain(entry => wanted.has(value_of(entry))) }
}

fn sort(edit found: List<Entry>, field: Str) {
  match field {
    "turbine" => found.sort_by(entry => entry.turbine.lower_ascii())
    "pressure" => found.sort_by(entry => entry.pressure)
    "power" => found.sort_by(entry => entry.power)
    "efficiency" => found.sort_by(entry => entry.efficiency)
    else => {}  // They're already in the order that they were reported.
  }
}

fn entries(db: State, member: Member) -> List<Entry> {
  db.all_runs(member).map((id, run) => Entry {
    id,
    turbine_id: run.report.turbine_id,
    turbine: db.turbine(member, run.report.turbine_id).name,
    pressure: run.report.pressure,
    power: run.report.power,
    efficiency: run.report.efficiency,
    smoothness: run.report.smoothness,
    status: run.status(),
    author: name_of(db, run.report.author_id),
    reported_at: run.report.reported_at,
    note: run.report.note,
  })
}
