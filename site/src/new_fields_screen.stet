// The table of the new system's fields.
import fields
import extra/data_table { DataTable }
import ../../src/account
import ../../src/catalog
import ./field_forms { AddField }
import ./layout { Shell }

data Row { id: Text, name: Text, shape: Text }

Row is fields.Fields

view NewFields() at "/new" in Shell {
  live me = await Server.account.me()
  live listed = await Server.catalog.list(:new)
  live rows =
    @listed.map(it => Row { id: it.id, name: it.definition.name, shape: it.definition.shape() })
  live columns = [data_table.column("name", "Field"), data_table.column("shape", "Holds")]
  live table = data_table.table(@rows, row => row.id, @columns)

  <title>"New fields"</title>
  <header>
    <h1>"New fields"</h1>
    if @me.may_propose { <AddField side={:new}/> }
  </header>
  <DataTable table={@table} label="New fields" empty="No fields have been listed yet."/>
}
