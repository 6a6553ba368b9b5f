// Picks one of a system's fields by typing part of its name.
import editing { Draft }
import text_search
import widgets/combobox { Option }
import ../../share/definition { Side }
import ../../src/catalog
import ../../src/shown { Field }

const most_options = 100

pub view FieldPicker(side: Side, saved: Field? = none, edit id: Draft<Text?>) {
  var words = ""
  live candidates = Server.catalog.list(side)
  live options = @candidates.map(listed => matching(listed, @words))

  <div class="picker">
    <label>
      if side is :old { "Old field" } else { "New field" }
      <combobox.SelectField
        value={edit @id}
        options={@options}
        saved={saved.map(field => option(field))}
        on.search={@words = value}
        placeholder="Type to search"
        required
      />
    </label>
  </div>
}

// The shortest names come first, so that an exact match is never among those that are left out.
fn matching(candidates: [Field], words: Str) -> List<Option> {
  var options = candidates.map(option).filter(it => text_search.contains(it.label, words))
  if not words.is_empty() { options.sort_by(it => it.label.size) }
  options.truncate(most_options)
  options
}

fn option(field: Field) -> Option { Option { value: field.id, label: field.definition.name } }
