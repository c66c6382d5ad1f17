// A table of every task, whose search, filters and order are kept in the address.
import locale
import extra/data_table { FilterOption, Query }
import ../../share/work { Kind, Status }
import ../../src/register { Row }
import ./badges { KindBadge, StatusBadge }
import ./layout { Shell }

fn columns() -> List<data_table.Column> {
  kinds = Kind.all.map(kind => FilterOption { value: kind.name, label: kind.label })
  statuses = Status.all.map(status => FilterOption { value: status.name, label: status.label })
  [
    data_table.column("title", "Task", cell_class: "wrap"),
    data_table.column("number", "Number"),
    data_table.column("kind", "Kind", options: kinds),
    data_table.column("points", "Points"),
    data_table.column("status", "Status", options: statuses),
    data_table.column("developer", "Taken by"),
    data_table.column("added_at", "Added", cell_class: "wide-only"),
  ]
}

view RegisterScreen(
  edit search: Text = "",
  edit filter: Text = "",
  edit sort: Text = "",
  edit page: Int = 1,
  edit page_size: Int = 25,
) at "/tasks" in Shell {
  live query = Query {
    search: @search,
    filter: @filter,
    sort: @sort,
    page: @page,
    page_size: @page_size,
  }

  // An awaited call can only use the screen's parameters, so it can't be given `query`.
  live found = await Server.register.search(Query {
    search: @search,
    filter: @filter,
    sort: @sort,
    page: @page,
    page_size: @page_size,
  })

  live table = data_table.table(
    @found.rows,
    row => "{row.number}",
    columns(),
    @query,
    default_sort: "-number",
    server_total: @found.total,
    is_loading: @found.query != @query,
    on.query: (@search, @filter, @sort, @page, @page_size) = value.parts(),
  )

  <title>"Tasks · Fair Turn"</title>
  <hgroup>
    <h1>"All tasks"</h1>
    <p>"Everything that has been added, including what's done or withdrawn."</p>
  </hgroup>
  <div class="card">
    <data_table.DataTable table={@table} label="Tasks" empty="No tasks have been added yet.">
      view cell(row, field) { <Cell row={row} field={field}/> }
    </data_table.DataTable>
  </div>
}

view Cell(row: Row, field: Str) {
  match field {
    "title" => {
      <a class="row-link" href="/tasks/{row.number}">{row.title}</a>
      if row.is_urgent { " " <span class="badge danger">"Urgent"</span> }
    }
    "number" => <span class="muted">"#{row.number}"</span>
    "kind" => <KindBadge kind={row.kind}/>
    "points" => "{row.points}"
    "status" => <StatusBadge status={row.status}/>
    "developer" => "{row.developer}"
    else => "{locale.moment_date(row.added_at)}"
  }
}
