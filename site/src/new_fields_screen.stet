// Every new field, and what fills it.
import fields
import extra/data_table { Column, DataTable, FilterOption, Query }
import ../../share/supply { Supply }
import ../../src/account
import ../../src/worksheet { NewField }
import ./field_forms { AddField }
import ./layout { Shell }
import ./parts { SupplyBadge }

data Row { id: Text, name: Text, shape: Text, is_required: Bool, sources: Text, supply: Supply }

Row is fields.Fields

fn Row.new(field: NewField) -> Row {
  Row {
    id: field.id,
    name: field.definition.name,
    shape: field.definition.shape(),
    is_required: field.definition.is_required,
    sources: field.sources.join(", "),
    supply: field.supply,
  }
}

fn columns() -> List<Column> {
  supplies = Supply.all.map(supply => FilterOption { value: supply.name, label: supply.label })
  [
    data_table.column("name", "New field", cell_class: "wrap", also_shows: ["shape"]),
    data_table.column("is_required", "Required"),
    data_table.column("sources", "Comes from", cell_class: "wrap"),
    data_table.column("supply", "Status", options: supplies, cell_class: "card-top"),
  ]
}

view NewFields(
  edit search: Text = "",
  edit filter: Text = "",
  edit sort: Text = "",
  edit page: Int = 1,
  edit page_size: Int = 50,
) at "/new" in Shell {
  live me = await Server.account.me()
  live listed = await Server.worksheet.new_fields()
  live rows = @listed.map(field => Row(field))
  live query = Query {
    search: @search,
    filter: @filter,
    sort: @sort,
    page: @page,
    page_size: @page_size,
  }

  live table = data_table.table(
    @rows,
    row => row.id,
    columns(),
    @query,
    on.query: (@search, @filter, @sort, @page, @page_size) = value.parts(),
  )

  <title>"New fields"</title>
  <header>
    <hgroup><h1>"New fields"</h1><p>"What the new system asks for, and what fills it."</p></hgroup>
    if @me.may_propose { <AddField side={:new}/> }
  </header>
  <DataTable table={@table} label="New fields" empty="No fields have been listed yet." cell={Cell}/>
}

view Cell(row: Row, column: Text) {
  match column {
    "name" => {
      <a class="row-link" href="/new/{row.id}">{row.name}</a>
      <small class="shape">{row.shape}</small>
    }
    "is_required" => if row.is_required { "Yes" } else { <span class="muted">"No"</span> }
    "sources" => "{row.sources}"
    else => <SupplyBadge supply={row.supply}/>
  }
}
