// The worksheet itself: every old field, where it goes and what it loses.
import fields
import extra/data_table { Column, DataTable, FilterOption, Query }
import ../../share/loss_words
import ../../share/status { Status }
import ../../src/account
import ../../src/worksheet { OldField }
import ./field_forms { AddField }
import ./layout { Shell }
import ./parts { StatusBadge }

data Row { id: Text, name: Text, shape: Text, homes: Text, losses: List<Text>, status: Status }

Row is fields.Fields

fn Row.new(field: OldField) -> Row {
  titles = field.losses.map(loss => Text(loss.category().title))
  Row {
    id: field.id,
    name: field.definition.name,
    shape: field.definition.shape(),
    homes: field.homes.join(", "),
    losses: Set.of(titles).into_list(),
    status: field.status,
  }
}

fn columns() -> List<Column> {
  statuses = Status.all.map(status => FilterOption { value: status.name, label: status.label })
  [
    data_table.column("name", "Old field", cell_class: "wrap", also_shows: ["shape"]),
    data_table.column("homes", "Goes to", cell_class: "wrap"),
    data_table.column("losses", "Losses", sortable: false, filter: true, cell_class: "wrap"),
    data_table.column("status", "Status", options: statuses, cell_class: "card-top"),
  ]
}

view OldFields(
  edit search: Text = "",
  edit filter: Text = "",
  edit sort: Text = "",
  edit page: Int = 1,
  edit page_size: Int = 50,
) at "/old" in Shell {
  live me = await Server.account.me()
  live listed = await Server.worksheet.old_fields()
  live rows = @listed.map(field => Row(field))
  live query = Query {
    search: @search,
    filter: @filter,
    sort: @sort,
    page: @page,
    page_size: @page_size,
  }

  live table = data_table.table(
    @rows,
    row => row.id,
    columns(),
    @query,
    on.query: (@search, @filter, @sort, @page, @page_size) = value.parts(),
  )

  <title>"Old fields"</title>
  <header>
    <hgroup>
      <h1>"Old fields"</h1><p>"Where each one goes, and what it could lose on the way."</p>
    </hgroup>
    if @me.may_propose { <AddField side={:old}/> }
  </header>
  <DataTable table={@table} label="Old fields" empty="No fields have been listed yet." cell={Cell}/>
}

view Cell(row: Row, column: Text) {
  match column {
    "name" => {
      <a class="row-link" href="/old/{row.id}">{row.name}</a>
      <small class="shape">{row.shape}</small>
    }
    "homes" => "{row.homes}"
    "losses" => for title in row.losses { <span class="badge">{title}</span> }
    else => <StatusBadge status={row.status}/>
  }
}
