// Lists many fields at once, from a spreadsheet.
import fields
import router
import unicode
import extra/data_table
import widgets/toasts
import ../../share/crosswalk { Summary }
import ../../share/definition { Definition, Kind, Side }
import ../../share/field_sheet { Problem }
import ../../share/loss
import ../../src/account
import ../../src/catalog
import ../../src/shown { Field }
import ./layout { Shell }

type Reading = blank | refused(Problem) | listed(List<Definition>)

fn reading_of(pasted: Str, side: Side) -> Reading {
  if pasted.is_blank() { return :blank }
  :listed(field_sheet.read(pasted, side) catch problem { return :refused(problem) })
}

const example =
  "Name,Type,Length,Several values,Required\nMaker,text,120,yes,no\nAccession date,date,,no,yes"

view ImportScreen(side: Side) at "/import/{side}" in Shell {
  live me = await Server.account.me()
  live existing = await Server.catalog.list(side)
  var pasted = ""
  live reading = reading_of(@pasted, side)

  action save(definitions: List<Definition>) {
    skip if running

    added = await Server.catalog.add_many(side, definitions)
    @pasted = ""
    toasts.show("Added {added.with_noun("field", "fields")}.", kind: :success)
    router.push("/{side.name}")
  }

  <title>"Import {side.name} fields"</title>
  <h1>"Import the {side.name} system's fields"</h1>
  if not @me.may_propose {
    <p class="alert">"Only a developer can change fields and mappings."</p>
    return
  }
  <Instructions side={side}/>
  <label>
    "Paste rows from a spreadsheet or a CSV file"
    <textarea
      class="sheet"
      value={edit @pasted}
      placeholder={example}
      spellcheck="false"
    ></textarea>
  </label>
  match @reading {
    :blank => {}
    :refused(problem) => <p class="alert danger" role="alert">
      "Line {problem.line}: {problem.message}"
    </p>
    :listed(definitions) => <Preview
      side={side}
      definitions={definitions}
      existing={@existing}
      on.confirm={save(definitions)}
    />
  }
}

view Instructions(side: Side) {
  live types = Kind.all.map(kind => "“{kind.label.lower_ascii()}”")

  <div class="muted">
    <p>
      "The first row names the columns. It needs "
      <strong>{field_sheet.needed_columns.join(", ")}</strong>
      ", and may also have "
      <strong>
        if side is :old { "description, example" } else { "description, default" }
      </strong>
      ". A blank length means no limit."
    </p>
    <p>"The types are {@types.join(", ")}. Names such as varchar and integer work too."</p>
  </div>
}

// The last three are about the listed field, and are blank unless the row differs from it.
data Row {
  name: Text,
  shape: Text,
  required: Text,
  verdict: Text,
  listed_id: Text = "",
  listed_shape: Text = "",
  listed_required: Text = "",
}

Row is fields.Fields

fn Row.new(definition: Definition, listed: Map<Text, Field>) -> Row {
  verdict = verdict_on(definition, listed)
  var row = Row {
    name: definition.name,
    shape: definition.shape(),
    required: if definition.is_required { "Yes" } else { "No" },
    verdict: verdict.label,
  }

  if verdict is :differs and listed.get(unicode.name_key(definition.name)) is some(field) {
    row.listed_id = field.id
    row.listed_shape = field.definition.shape()
    row.listed_required = if field.definition.is_required { "Yes" } else { "No" }
  }

  row
}

// What an import does with one row.
table Verdict | label: Str {
  added       | "Will be added"
  skipped     | "Already listed, so left as it is"
  differs     | "Differs from the listed field, which is left as it is"
  blocked     | "The sample has this name"
}

// `listed` has the system's fields, by their names' keys.
fn verdict_on(definition: Definition, listed: Map<Text, Field>) -> Verdict {
  field = listed.get(unicode.name_key(definition.name)) else return :added
  if field.is_sample { return :blocked }
  saved = field.definition
  is_same = definition.kind == saved.kind
    and definition.length == saved.length
    and definition.is_repeating == saved.is_repeating
    and definition.is_required == saved.is_required
  if is_same { :skipped } else { :differs }
}

// If a row is passed over as already listed, going by the listed field hides nothing: it's flagged
// for each loss that the row would be, at either end of any mapping, and it's required just if the
// row is.
pub proof fn a_skipped_row_hides_no_loss(
  row: Definition,
  listed: Map<Text, Field>,
  field: Field,
  other_end: Definition,
  neighbors: [Definition],
  term_summary: Summary?,
) {
  require listed.get(unicode.name_key(row.name)) == field and verdict_on(row, listed) is :skipped

  spec kept = field.definition
  claim row.is_required == kept.is_required
  claim every it in loss.losses(row, other_end, neighbors, term_summary) {
    loss.losses(kept, other_end, neighbors, term_summary)
      .any(found => found.category() == it.category())
  }

  claim every it in loss.losses(other_end, row, neighbors, term_summary) {
    loss.losses(other_end, kept, neighbors, term_summary)
      .any(found => found.category() == it.category())
  }
}

view Preview(side: Side, definitions: List<Definition>, existing: List<Field>, on.confirm) {
  live listed = Map.of(existing, field => (unicode.name_key(field.definition.name), field))
  live new_count = definitions.count(it => verdict_on(it, @listed) is :added)
  live is_blocked = definitions.any(it => verdict_on(it, @listed) is :blocked)
  live differing = definitions.count(it => verdict_on(it, @listed) is :differs)
  live rows = definitions.map(it => Row(it, @listed))
  live columns = [
    data_table.column("name", "Field"),
    data_table.column("shape", "Holds"),
    data_table.column("required", "Required"),
    data_table.column("verdict", "Outcome", cell_class: "wrap"),
  ]
  live table = data_table.table(@rows, row => copy row.name, @columns)

  if @differing > 0 {
    <p class="alert warning" role="status">
      <span>
        <strong>"{@differing.with_noun("listed field differs", "listed fields differ")}."</strong>
        " An import changes no listed field, so open each one that's marked and edit it."
      </span>
    </p>
  }
  <data_table.Table
    table={@table}
    label="Fields to import"
    empty="There are no rows under the heading."
  >
    view cell(row, column) {
      is_different = not row.listed_id.is_empty()
      match column {
        "name" if is_different => <a href="/{side.name}/{row.listed_id}">{row.name}</a>
        "shape" if is_different => <Versions pasted={row.shape} listed={row.listed_shape}/>
        "required" if is_different => <Versions pasted={row.required} listed={row.listed_required}/>
        "verdict" if is_different => <strong class="warning">{row.verdict}</strong>
        else => "{@table.cell_text(row, column)}"
      }
    }
  </data_table.Table>
  <data_table.Footer table={@table}/>
  if @is_blocked {
    <p class="alert warning" role="alert">
      "The sample uses some of these names. Have an admin remove the sample first."
    </p>
  }
  <div class="row">
    <button class="primary" disabled={@new_count == 0 or @is_blocked} on.click={on.confirm()}>
      "Add {@new_count.with_noun("field", "fields")}"
    </button>
  </div>
}

view Versions(pasted: Str, listed: Str) {
  if pasted == listed {
    {pasted}
  } else {
    <div>
      <div class="version">"Pasted: {pasted}"</div>
      <div class="version muted">"Listed: {listed}"</div>
    </div>
  }
}
