// Every household that the user may see, to search, filter and sort.
import extra/data_table { DataTable, FilterOption, Query }
import ../../share/terms { Stage }
import ../../src/areas { Area }
import ../../src/directory
import ./add_households { AddButton }
import ./layout { Shell }
import ./stages { StageLabel }

view DirectoryScreen(
  edit search: Text = "",
  edit filter: Text = "",
  edit sort: Text = "",
  edit page: Int = 1,
  edit page_size: Int = 25,
) at "/households" in Shell {
  live my_areas = await Server.areas.mine()
  live found = await Server.directory.list(Query {
    search: @search,
    filter: @filter,
    sort: @sort,
    page: @page,
    page_size: @page_size,
  })

  live query = Query {
    search: @search,
    filter: @filter,
    sort: @sort,
    page: @page,
    page_size: @page_size,
  }

  live table = data_table.table(
    @found.rows,
    row => row.id,
    columns(@my_areas),
    @query,
    default_sort: "area",
    server_total: @found.total,
    is_loading: @found.query != @query,
    on.query: (@search, @filter, @sort, @page, @page_size) = value.parts(),
  )

  <title>"Households"</title>
  <header>
    <h1>"Households"</h1>
    if not @my_areas.is_empty() { <AddButton my_areas={@my_areas}/> }
  </header>
  <DataTable table={@table} label="Households" empty="Your areas have no households yet.">
    view cell(row, field) {
      match field {
        "address" => <a class="row-link" href="/households/{row.id}">{row.address}</a>
        "stage" => <StageLabel stage={row.stage}/>
        else => "{@table.cell_text(row, field)}"
      }
    }
  </DataTable>
}

fn columns(my_areas: [Area]) -> List<data_table.Column> {
  area_options = my_areas.map(area => FilterOption { value: area.name, label: area.name })
  stage_options = Stage.all.map(stage => FilterOption { value: stage.name, label: stage.label })
  [
    data_table.column("address", "Address", cell_class: "wrap"),
    data_table.column("area", "Area", options: area_options),
    data_table.column("stage", "Stage", options: stage_options, cell_class: "card-top"),
    data_table.column("person", "Drawn", sortable: false),
    data_table.column("missed", "Missed visits"),
  ]
}
