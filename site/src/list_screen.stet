// A field's list of terms, which the server searches and sends a page at a time.
import extra/data_table { Query }
import ../../share/definition { Side }
import ../../src/account
import ../../src/lists
import ./layout { Shell }
import ./list_form { ListButton }

view ListScreen(
  side: Side,
  id: Text,
  edit search: Text = "",
  edit page: Int = 1,
  edit page_size: Int = 50,
) at "/terms/{side}/{id}" in Shell {
  live me = await Server.account.me()
  live owner = await Server.lists.owner(side, id)
  live query = Query { search: @search, page: @page, page_size: @page_size }
  live found =
    await Server.lists.page(side, id, Query { search: @search, page: @page, page_size: @page_size })

  live table = data_table.table(
    @found.rows,
    row => copy row.term,
    [data_table.column("term", "Term", sortable: false, cell_class: "wrap")],
    @query,
    server_total: @found.total,
    is_loading: @found.query != @query,
    on.query: (@search, @page, @page_size) = (value.search, value.page, value.page_size),
  )

  <title>"Terms of {@owner.field.definition.name}"</title>
  <header>
    <hgroup>
      <p class="eyebrow">"A list of the {side.name} system"</p>
      <h1>"Terms of " <a href="/{side.name}/{id}">{@owner.field.definition.name}</a></h1>
    </hgroup>
    if @me.may_propose {
      <ListButton field={@owner.field} mappings={@owner.mappings}/>
    }
  </header>
  <data_table.Search table={@table}/>
  <data_table.Table table={@table} label="Terms" empty="This field has no list."/>
  <data_table.Footer table={@table}/>
}
