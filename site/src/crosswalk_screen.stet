// Where each of a mapping's old terms goes. The server searches them, and sends a page at a time.
import extra/data_table { Column, DataTable, FilterOption, Query }
import ../../share/crosswalk { Outcome }
import ../../src/account
import ../../src/crosswalks { Row }
import ./layout { Shell }
import ./mapping_card { MappingCard }
import ./pair_forms { ChoiceDialog, PasteButton }
import ./parts

fn columns(may_propose: Bool) -> List<Column> {
  outcomes = Outcome.all.map(it => FilterOption { value: it.name, label: it.label })
  var shown: List<Column> = [
    data_table.column("from", "Old term", sortable: false, cell_class: "wrap"),
    data_table.column("to", "New term", sortable: false, cell_class: "wrap"),
    data_table.column(
      "outcome",
      "Outcome",
      sortable: false,
      options: outcomes,
      cell_class: "card-top",
    ),
  ]

  if may_propose { shown.push(data_table.actions_column("Change", width: 96)) }
  shown
}

view CrosswalkScreen(
  id: Text,
  edit search: Text = "",
  edit filter: Text = "",
  edit page: Int = 1,
  edit page_size: Int = 25,
) at "/crosswalk/{id}" in Shell {
  live me = await Server.account.me()
  live mapping = await Server.crosswalks.mapping(id)
  live query = Query { search: @search, filter: @filter, page: @page, page_size: @page_size }
  live found = await Server.crosswalks.page(id, Query {
    search: @search,
    filter: @filter,
    page: @page,
    page_size: @page_size,
  })

  live table = data_table.table(
    @found.rows,
    row => copy row.from,
    columns(@me.may_propose),
    @query,
    server_total: @found.total,
    is_loading: @found.query != @query,
    on.query: (@search, @filter, @page, @page_size) =
      (value.search, value.filter, value.page, value.page_size),
  )

  var changing: Row? = none

  <title>"Crosswalk of {@mapping.title}"</title>
  <header>
    <hgroup><p class="eyebrow">"A crosswalk of terms"</p><h1>{@mapping.title}</h1></hgroup>
    if @me.may_propose and parts.has_crosswalk(@mapping) { <PasteButton mapping={@mapping}/> }
  </header>
  <DataTable table={@table} label="Crosswalk" empty="Both fields need a list first.">
    view cell(row, column) {
      match column {
        "from" => "{row.from}"
        "to" if row.outcome is not :lost => "{row.to}"
        "to" => <i class="muted">
          if row.is_chosen { "Left behind" } else { "No match" }
        </i>
        "outcome" => <span class="badge" class.warning={row.outcome is not :kept}>
          {row.outcome.label}
        </span>
        else => <button
          class="ghost small"
          aria-label="Change {row.from}"
          on.click={@changing = row}
        >
          "Change"
        </button>
      }
    }
  </DataTable>
  <MappingCard mapping={@mapping} me={@me}/>
  if @changing is some(row) {
    <ChoiceDialog mapping={@mapping} row={row} on.close={@changing = none}/>
  }
}
