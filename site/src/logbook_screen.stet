// The table of every run. Each row leads to its level on the map.
import browser
import icons { Icon }
import extra/data_table { Column, DataTable, FilterOption, Query }
import widgets/relative_time { RelativeTime }
import ../../src/logbook { Entry }
import ../../src/pressures { ListedPressure }
import ../../src/turbines { ListedTurbine }
import ./layout { Heading, Shell }
import ./level_links { level_address }
import ./run_list { SmoothnessBadge }

view LogbookScreen(
  edit search: Text = "",
  edit filter: Text = "",
  edit sort: Text = "",
  edit page: Int = 1,
  edit page_size: Int = 25,
) at "/logbook" in Shell {
  live all_turbines = await Server.turbines.list()
  live all_pressures = await Server.pressures.list()
  live found = await Server.logbook.page(Query {
    search: @search,
    filter: @filter,
    sort: @sort,
    page: @page,
    page_size: @page_size,
  })

  live query = Query {
    search: @search,
    filter: @filter,
    sort: @sort,
    page: @page,
    page_size: @page_size,
  }

  live columns = logbook_columns(@all_turbines, @all_pressures)
  live table = data_table.table(
    @found.rows,
    entry => entry.id,
    @columns,
    @query,
    default_sort: "-reported_at",
    server_total: @found.total,
    is_loading: @found.query != @query,
    on.query: (@search, @filter, @sort, @page, @page_size) = value.parts(),
  )

  <Heading
    title="Logbook"
    about="Every run that has been reported, including those that were set aside."
  >
    <button
      on.click={
        sheet = await Server.logbook.spreadsheet(@query)
        Files.download(File([sheet], "runs.csv"))
      }
    >
      <Icon name={icons.download}/>
      "Download CSV"
    </button>
  </Heading>
  <DataTable table={@table} label="Runs" empty="No runs have been reported yet.">
    view cell(entry, field) { <EntryCell entry={entry} field={field}/> }
  </DataTable>
}

fn logbook_columns(all_turbines: [ListedTurbine], all_pressures: [ListedPressure]) -> List<Column> {
  turbine_options = all_turbines.map(it => FilterOption { value: it.id, label: it.details.name })
  pressure_options = all_pressures.map(it => FilterOption {
    value: "{it.kilopascals}",
    label: "{it.kilopascals} kPa",
  })

  [
    data_table.column("turbine", "Turbine", options: turbine_options),
    data_table.column("pressure", "Pressure", options: pressure_options),
    data_table.column("power", "Power"),
    data_table.column("efficiency", "Efficiency"),
    data_table.column(
      "smoothness",
      "Running",
      sortable: false,
      filter: true,
      cell_class: "card-top",
    ),
    data_table.column("status", "Status", sortable: false, filter: true),
    data_table.column("reported_at", "Reported"),
    data_table.column("note", "Note", sortable: false, cell_class: "wrap"),
  ]
}

view EntryCell(entry: Entry, field: Str) {
  match field {
    "turbine" => <a
      class="row-link"
      href={level_address(entry.pressure, entry.turbine_id, entry.power)}
    >
      {entry.turbine}
    </a>
    "pressure" => "{entry.pressure} kPa"
    "power" => "{entry.power} kW"
    "efficiency" => "{entry.efficiency}%"
    "smoothness" => <span class.set-aside={entry.status is not :standing}>
      <SmoothnessBadge smoothness={entry.smoothness}/>
    </span>
    "status" => "{entry.status.name}"
    "reported_at" => <span>
      "{entry.author}, " <RelativeTime at={entry.reported_at} is_past={true}/>
    </span>
    else => "{entry.note}"
  }
}
