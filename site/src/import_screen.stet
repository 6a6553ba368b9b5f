// Lists many fields at once, from a spreadsheet.
import fields
import router
import unicode
import extra/data_table
import widgets/toasts
import ../../share/definition { Definition, Kind, Side }
import ../../share/field_sheet { Problem }
import ../../share/loss
import ../../src/account
import ../../src/catalog
import ../../src/shown { Field }
import ./layout { Shell }

type Reading = blank | refused(Problem) | listed(List<Definition>)

fn reading_of(pasted: Str, side: Side) -> Reading {
  if pasted.is_blank() { return :blank }
  :listed(field_sheet.read(pasted, side) catch problem { return :refused(problem) })
}

const example =
  "Name,Type,Length,Several values,Required\nMaker,text,120,yes,no\nAccession date,date,,no,yes"

view ImportScreen(side: Side) at "/import/{side}" in Shell {
  live me = await Server.account.me()
  live existing = await Server.catalog.list(side)
  var pasted = ""
  live reading = reading_of(@pasted, side)

  action save(definitions: List<Definition>) {
    skip if running

    added = await Server.catalog.add_many(side, definitions)
    @pasted = ""
    toasts.show("Added {added.with_noun("field", "fields")}.", kind: :success)
    router.push("/{side.name}")
  }

  <title>"Import {side.name} fields"</title>
  <h1>"Import the {side.name} system's fields"</h1>
  if not @me.may_propose {
    <p class="alert">"Only a developer can change fields and mappings."</p>
    return
  }
  <Instructions side={side}/>
  <label>
    "Paste rows from a spreadsheet or a CSV file"
    <textarea
      class="sheet"
      value={edit @pasted}
      placeholder={example}
      spellcheck="false"
    ></textarea>
  </label>
  match @reading {
    :blank => {}
    :refused(problem) => <p class="alert danger" role="alert">
      "Line {problem.line}: {problem.message}"
    </p>
    :listed(definitions) => <Preview
      definitions={definitions}
      existing={@existing}
      on.confirm={save(definitions)}
    />
  }
}

view Instructions(side: Side) {
  live types = Kind.all.map(kind => "“{kind.label.lower_ascii()}”")

  <div class="muted">
    <p>
      "The first row names the columns. It needs "
      <strong>{field_sheet.needed_columns.join(", ")}</strong>
      ", and may also have "
      <strong>
        if side is :old { "description, example" } else { "description, default" }
      </strong>
      ". A blank length means no limit."
    </p>
    <p>"The types are {@types.join(", ")}. Names such as varchar and integer work too."</p>
  </div>
}

data Row { name: Text, shape: Text, required: Text, outcome: Text }

Row is fields.Fields

table Outcome | label: Str {
  added       | "Will be added"
  skipped     | "Already listed, so left as it is"
  blocked     | "The sample has this name"
}

// `listed` has the system's fields, by their names' keys.
fn outcome_of(definition: Definition, listed: Map<Text, Field>) -> Outcome {
  field = listed.get(unicode.name_key(definition.name)) else return :added
  if field.is_sample { :blocked } else { :skipped }
}

// If a row is passed over as already listed, going by the listed field hides nothing: it's flagged
// for each loss that the row would be, at either end of any mapping, and it's required just if the
// row is.
pub proof fn a_skipped_row_hides_no_loss(
  row: Definition,
  listed: Map<Text, Field>,
  field: Field,
  other_end: Definition,
  neighbors: [Definition],
) {
  require listed.get(unicode.name_key(row.name)) == field and outcome_of(row, listed) is :skipped

  spec kept = field.definition
  claim row.is_required == kept.is_required
  claim every it in loss.losses(row, other_end, neighbors) {
    loss.losses(kept, other_end, neighbors).any(found => found.category() == it.category())
  }

  claim every it in loss.losses(other_end, row, neighbors) {
    loss.losses(other_end, kept, neighbors).any(found => found.category() == it.category())
  }
}

view Preview(definitions: List<Definition>, existing: List<Field>, on.confirm) {
  live listed = Map.of(existing, field => (unicode.name_key(field.definition.name), field))
  live new_count = definitions.count(it => outcome_of(it, @listed) is :added)
  live is_blocked = definitions.any(it => outcome_of(it, @listed) is :blocked)
  live rows = definitions.map(it => Row {
    name: it.name,
    shape: it.shape(),
    required: if it.is_required { "Yes" } else { "No" },
    outcome: outcome_of(it, @listed).label,
  })

  live columns = [
    data_table.column("name", "Field"),
    data_table.column("shape", "Holds"),
    data_table.column("required", "Required"),
    data_table.column("outcome", "Outcome"),
  ]
  live table = data_table.table(@rows, row => copy row.name, @columns)

  <data_table.Table
    table={@table}
    label="Fields to import"
    empty="There are no rows under the heading."
  />
  <data_table.Footer table={@table}/>
  if @is_blocked {
    <p class="alert warning" role="alert">
      "The sample uses some of these names. Have an admin remove the sample first."
    </p>
  }
  <div class="row">
    <button class="primary" disabled={@new_count == 0 or @is_blocked} on.click={on.confirm()}>
      "Add {@new_count.with_noun("field", "fields")}"
    </button>
  </div>
}
