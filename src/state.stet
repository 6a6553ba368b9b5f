// What the server saves. Rows are held in memory, and each change is synced to a log on disk before
// the reply is sent.
part rules

import unicode
import server/members
import server/saved_state
import server/store
import ../share/crosswalk { Pairs }
import ../share/deed { Deed }
import ../share/definition { Definition, Note, Side }
import ../share/loss { Loss }
import ../share/term_list { TermList }
import ./disputes
import ./meaning
import ./roles { Role }
import ./standing

pub type UserName = Text
  where not it.is_blank() and it.char_count() <= 100, "Enter a name of up to 100 characters."

// `revision` goes up with each edit.
pub data Field {
  side: Side,
  definition: Definition,
  revision: Int = 1,
  is_sample: Bool = false,
  list: TermList = TermList {},
}

pub data FieldIndexes { name: store.Index<(Text, Text)> }

pub FieldIndexes is store.Indexes<Text, Field> {
  fn add_keys(edit self, _id: Text, field: Field) {
    @name.add_unique(name_key(field.side, field.definition.name))
  }
}

// No two fields of one system have the same name, whatever its case.
fn name_key(side: Side, name: Str) -> (Text, Text) { (side.name, unicode.name_key(name)) }

// With no `new_id`, the old field is left behind. `author_id` is who last changed the mapping.
pub data Mapping {
  old_id: Text,
  new_id: Text?,
  note: Note,
  author_id: Text,
  revision: Int = 1,
  pairs: Pairs = Pairs {},
}

// A mapping that has just been edited, as it was until then. The edit may have moved it.
pub data Revised { id: Text, was: Mapping }

pub data MappingIndexes { source: store.Index<Text>, target: store.Index<Text> }

pub MappingIndexes is store.Indexes<Text, Mapping> {
  fn add_keys(edit self, _id: Text, mapping: Mapping) {
    @source.add(mapping.old_id)
    if mapping.new_id is some(new_id) { @target.add(new_id) }
  }
}

// Something that a person said, and when.
pub data Remark { author_id: Text, at: Moment, words: Note }

pub fn Remark.new(tx: saved_state.Tx, words: Note) -> Remark {
  Remark { author_id: tx.user_id, at: tx.now, words }
}

// The revisions of a mapping and of its two fields. An acceptance only counts while they're the
// ones that it was given for, so any edit cancels it, even by code that forgets to.
pub data Basis { mapping: Int, source: Int, target: Int? }

// One with no `loss` is an approval, of a mapping that has none flagged, so every rule about
// acceptances covers approvals too. Its fields are read-only, so that main.stet can say who may
// make one.
pub type Acceptance {
  pub readonly loss: Loss?,
  pub readonly basis: Basis,
  pub readonly remark: Remark,
}

pub Acceptance is store.Row

pub fn Acceptance.new(loss: Loss?, basis: Basis, remark: Remark) -> Acceptance {
  Acceptance { loss, basis, remark }
}

pub const approval = "approval"

// Why a curator sent a mapping back. It stays sent back until a developer gives a `reply`.
pub data Objection { reason: Remark, reply: Remark? = none }

pub data Event { deed: Deed, subject: Text, detail: Text, field_ids: List<Text>, remark: Remark }

pub data EventIndexes { field: store.Index<Text> }

pub EventIndexes is store.Indexes<Text, Event> {
  fn add_keys(edit self, _id: Text, event: Event) {
    for field_id in event.field_ids { @field.add(field_id) }
  }
}

pub type State {
  // By user id. Show these to others, and not email addresses.
  pub names: store.Table<Text, UserName> = store.Table(),

  // By id, which is the order that they were listed in.
  pub fields: store.Table<Text, Field, store.InMemory, FieldIndexes> = store.Table(),
  pub mappings: store.Table<Text, Mapping, store.InMemory, MappingIndexes> = store.Table(),

  // By the mapping's id and the name of the loss's category, or else `approval`.
  pub acceptances: store.Table<(Text, Text), Acceptance> = store.Table(),
  pub objections: store.Table<Text, Objection> = store.Table(),  // the latest, by the mapping's id

  // By the old field's id. It's the latest objection that was replaced, or whose mapping has gone.
  // Those can't be reconsidered, so the field is disputed for good.
  pub past_objections: store.Table<Text, Objection> = store.Table(),
  pub events: store.Table<Text, Event, store.InMemory, EventIndexes> = store.Table(),
}

pub State is store.Tables

pub const database = saved_state.Database<State>.new()

// Users sign in with an email address that they've shown is theirs. Their session is in a cookie.
pub const store_options: saved_state.Options = saved_state.Options {
  members: members.Options {
    token_transport: :cookie,
    names: :confirmed_emails,
    top_role: Role.admin.rank(),  // so that an admin who leaves can be removed by another
  },
}

// ## Finding rows

pub fn State.has_field(self, side: Side, id: Str) -> Bool { @fields.get(id)?.side == side }

// This and `mapping` are for an id that came from the State, and not from a caller.
pub fn State.field(self, id: Str) -> Field { @fields.get(id) else panic("no such field") }

pub fn State.mapping(self, id: Str) -> Mapping { @mappings.get(id) else panic("no such mapping") }

pub fn State.field_name(self, id: Str) -> Text { @field(id).definition.name }

// Returns the field's id.
pub fn State.field_named(self, side: Side, name: Str) -> Text? {
  (id, _) = try @fields.find(it => it.name, name_key(side, name))
  id
}

// As in "Makers → Artist".
pub fn State.mapping_title(self, mapping: Mapping) -> Text {
  Mapping { old_id, new_id, .. } = mapping
  "{@field_name(old_id)} → {new_id.map(it => @field_name(it)) else "(left behind)"}"
}

pub fn State.basis(self, mapping_id: Str) -> Basis? {
  mapping = try @mappings.get(mapping_id)
  source = try @fields.get(mapping.old_id)
  var basis = Basis { mapping: mapping.revision, source: source.revision, target: none }
  if mapping.new_id is some(new_id) { basis.target = (try @fields.get(new_id)).revision }
  basis
}

// Those of a mapping's pairs whose terms are on its fields' lists.
pub fn State.listed_pairs(self, mapping: Mapping) -> Pairs {
  mapping.pairs.on_lists(@list_of(mapping.old_id), @list_of(mapping.new_id))
}

fn State.list_of(self, field_id: Text?) -> TermList {
  id = field_id else return TermList {}
  @fields.get(id)?.list else TermList {}
}

pub fn State.field_ids(self, side: Side) -> List<Text> {
  claim result == meaning.field_ids(self, side)

  @fields.all().keys().filter(id => @has_field(side, id))
}

// The ids of an old field's mappings, oldest first.
pub fn State.mappings_from(self, old_id: Str) -> List<Text> {
  claim result == meaning.mappings_from(self, old_id) by {
    same_members_sorted(result, meaning.mappings_from(self, old_id), (a, b) => a < b)
  }

  @mappings.all_with_key(it => it.source, old_id).keys()
}

pub fn State.mappings_into(self, new_id: Str) -> List<Text> {
  claim result == meaning.mappings_into(self, new_id) by {
    same_members_sorted(result, meaning.mappings_into(self, new_id), (a, b) => a < b)
  }

  @mappings.all_with_key(it => it.target, new_id).keys()
}

pub fn State.mappings_touching(self, field_id: Str) -> List<Text> {
  @mappings_from(field_id) + @mappings_into(field_id)
}

// The ids of the old fields that feed a new one.
pub fn State.source_ids(self, new_id: Str) -> List<Text> {
  claim result == meaning.feeder_ids(self, new_id)

  @mappings_into(new_id).map(id => copy @mapping(id).old_id)
}
