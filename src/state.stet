// What the server saves, and the rules that it follows. Rows are held in memory, and each change is
// synced to a log on disk before the reply is sent.
import unicode
import server/members
import server/saved_state
import server/store
import ../share/deed { Deed }
import ../share/definition { Definition, Note, Side }
import ../share/loss { Loss }
import ./roles { Role }

pub type UserName = Text
  where not it.is_blank() and it.char_count() <= 100, "Enter a name of up to 100 characters."

// `revision` goes up with each edit.
pub data Field { side: Side, definition: Definition, revision: Int = 1, is_sample: Bool = false }

pub data FieldIndexes { name: store.Index<(Text, Text)> }

pub FieldIndexes is store.Indexes<Text, Field> {
  fn add_keys(edit self, _id: Text, field: Field) {
    @name.add_unique(name_key(field.side, field.definition.name))
  }
}

// No two fields of one system have the same name, whatever its case.
fn name_key(side: Side, name: Str) -> (Text, Text) { (side.name, unicode.name_key(name)) }

// With no `new_id`, the old field is left behind. `author_id` is who last changed the mapping.
pub data Mapping { old_id: Text, new_id: Text?, note: Note, author_id: Text, revision: Int = 1 }

pub data MappingIndexes { source: store.Index<Text>, target: store.Index<Text> }

pub MappingIndexes is store.Indexes<Text, Mapping> {
  fn add_keys(edit self, _id: Text, mapping: Mapping) {
    @source.add(mapping.old_id)
    if mapping.new_id is some(new_id) { @target.add(new_id) }
  }
}

// Something that a person said, and when.
pub data Remark { author_id: Text, at: Moment, words: Note }

pub fn Remark.new(tx: saved_state.Tx, words: Note) -> Remark {
  Remark { author_id: tx.user_id, at: tx.now, words }
}

// The revisions of a mapping and of its two fields. An acceptance only counts while they're the
// ones that it was given for, so any edit cancels it, even by code that forgets to.
pub data Basis { mapping: Int, source: Int, target: Int? }

pub data Acceptance { loss: Loss, basis: Basis, remark: Remark }

// Why a curator sent a mapping back. It stays sent back until a developer gives a `reply`.
pub data Objection { reason: Remark, reply: Remark? = none }

pub data Event { deed: Deed, subject: Text, detail: Text, field_ids: List<Text>, remark: Remark }

pub data EventIndexes { field: store.Index<Text> }

pub EventIndexes is store.Indexes<Text, Event> {
  fn add_keys(edit self, _id: Text, event: Event) {
    for field_id in event.field_ids { @field.add(field_id) }
  }
}

pub type State {
  // By user id. Show these to others, and not email addresses.
  pub names: store.Table<Text, UserName> = store.Table(),

  // By id, which is the order that they were listed in.
  pub fields: store.Table<Text, Field, store.InMemory, FieldIndexes> = store.Table(),
  pub mappings: store.Table<Text, Mapping, store.InMemory, MappingIndexes> = store.Table(),

  // By the mapping's id and the name of the loss's category.
  pub acceptances: store.Table<(Text, Text), Acceptance> = store.Table(),
  pub objections: store.Table<Text, Objection> = store.Table(),  // the latest, by the mapping's id
  pub events: store.Table<Text, Event, store.InMemory, EventIndexes> = store.Table(),
}

pub State is store.Tables

pub const database = saved_state.Database<State>.new()

// Users sign in with an email address that they've shown is theirs. Their session is in a cookie.
pub const store_options: saved_state.Options = saved_state.Options {
  members: members.Options {
    token_transport: :cookie,
    names: :confirmed_emails,
    top_role: Role.admin.rank(),  // so that an admin who leaves can be removed by another
  },
}

pub State is saved_state.Stored {
  keeps_members = true
  keeps_jobs = true
  staff_role = Role.admin.rank()

  // This runs after every change, whichever mutation made it. If a rule is broken, nothing is
  // saved. The roles are named here and not asked of access.stet, so that a slip there is caught.
  fn rules(before: State, after: State, edit tx: saved_state.Tx) {
    State { names, fields, mappings, acceptances, objections, events } = after
    is_admin = tx.role == Role.admin.rank()
    is_developer = tx.role == Role.developer.rank() or is_admin
    is_curator = tx.role == Role.curator.rank()

    only_own_name = names.all_changes(before.names, (member_id, _, _) => member_id == tx.user_id)
    tx.guard_rule("only an admin can set someone else's name", only_own_name or is_admin)

    only_developers = fields.all_changes(before.fields, (_, _, _) => is_developer)
      and mappings.all_changes(before.mappings, (_, _, _) => is_developer)
    kept_only_developers =
      tx.keeps_rule("only a developer changes a field or a mapping", only_developers)
    proved require kept_only_developers

    are_counted = fields.all_changes(before.fields, (_, was, now) => {
      if was is some(earlier) and now is some(later) {
        later.revision > earlier.revision
      } else {
        true
      }
    })
      and mappings.all_changes(before.mappings, (_, was, now) => {
        if was is some(earlier) and now is some(later) {
          later.revision > earlier.revision
        } else {
          true
        }
      })

    kept_are_counted =
      tx.keeps_rule("each edit of a field or a mapping makes a new revision", are_counted)
    proved require kept_are_counted

    only_curators = acceptances.all_changes(before.acceptances, (_, _, now) => {
      if now is some(accepted) {
        is_curator and accepted.remark.author_id == tx.user_id
      } else {
        true
      }
    })

    kept_only_curators =
      tx.keeps_rule("only a curator accepts a loss, and in their own name", only_curators)
    proved require kept_only_curators

    not_in_advance = acceptances.all_changes(before.acceptances, (key, _, now) => {
      if now is some(accepted) { after.basis(key.0) == accepted.basis } else { true }
    })

    kept_not_in_advance =
      tx.keeps_rule("a loss is accepted for the mapping and fields as they are", not_in_advance)
    proved require kept_not_in_advance

    in_turn = objections.all_changes(before.objections, (id, was, now) => {
      objection = now else return is_curator or not mappings.has(id)
      reply = objection.reply else return is_curator and objection.reason.author_id == tx.user_id
      is_developer and reply.author_id == tx.user_id and was?.reason == objection.reason
    })

    kept_in_turn =
      tx.keeps_rule("only a curator sends a mapping back, and a developer can only reply", in_turn)
    proved require kept_in_turn

    only_added = events.all_old_rows(before.events, _ => false)
      and events.all_new_values(before.events, it => it.remark.author_id, id => id == tx.user_id)
    kept_only_added =
      tx.keeps_rule("the history is only added to, and in one's own name", only_added)
    proved require kept_only_added
  }

  // These are true of all the rows, and a release tests them on the rows that it starts with.
  fn invariants(before: State, after: State, edit checks: saved_state.Checks) {
    State { fields, mappings, .. } = after

    has_sources =
      mappings.all_new_values(before.mappings, it => it.old_id, id => after.has_field(:old, id))
    has_targets = mappings.all_new_values(
      before.mappings,
      it => it.new_id,
      target => {
        if target is some(id) { after.has_field(:new, id) } else { true }
      },
    )
    ends_stay = fields.all_changes(before.fields, (id, _, _) => {
      (after.has_field(:old, id) or mappings.count_by(it => it.source, id) == 0)
        and (after.has_field(:new, id) or mappings.count_by(it => it.target, id) == 0)
    })

    checks.guard_rule(
      "a mapping goes from an old field to a new one",
      has_sources and has_targets and ends_stay,
    )

    are_consistent = mappings.all_changes(before.mappings, (_, _, saved) => {
      if saved is some(mapping) { after.has_consistent_mappings(mapping.old_id) } else { true }
    })

    checks.guard_rule("no field is mapped twice to one place, or also left behind", are_consistent)
  }
}

fn State.has_consistent_mappings(self, old_id: Str) -> Bool {
  targets = @mappings.all_with_key(it => it.source, old_id).map(row => row.value().new_id)
  Set.of(targets).size == targets.size and (targets.size <= 1 or not targets.has(none))
}

// ## Finding rows

pub fn State.has_field(self, side: Side, id: Str) -> Bool { @fields.get(id)?.side == side }

// This and `mapping` are for an id that came from the State, and not from a caller.
pub fn State.field(self, id: Str) -> Field { @fields.get(id) else panic("no such field") }

pub fn State.mapping(self, id: Str) -> Mapping { @mappings.get(id) else panic("no such mapping") }

pub fn State.field_name(self, id: Str) -> Text { @field(id).definition.name }

// Returns the field's id.
pub fn State.field_named(self, side: Side, name: Str) -> Text? {
  (id, _) = try @fields.find(it => it.name, name_key(side, name))
  id
}

// As in "Makers → Artist".
pub fn State.mapping_title(self, id: Str) -> Text {
  Mapping { old_id, new_id, .. } = @mapping(id)
  "{@field_name(old_id)} → {new_id.map(it => @field_name(it)) else "(left behind)"}"
}

pub fn State.basis(self, mapping_id: Str) -> Basis? {
  mapping = try @mappings.get(mapping_id)
  source = try @fields.get(mapping.old_id)
  var basis = Basis { mapping: mapping.revision, source: source.revision, target: none }
  if mapping.new_id is some(new_id) { basis.target = (try @fields.get(new_id)).revision }
  basis
}

pub fn State.field_ids(self, side: Side) -> List<Text> {
  @fields.all().keys().filter(id => @has_field(side, id))
}

// The ids of an old field's mappings, oldest first.
pub fn State.mappings_from(self, old_id: Str) -> List<Text> {
  @mappings.all_with_key(it => it.source, old_id).keys()
}

pub fn State.mappings_into(self, new_id: Str) -> List<Text> {
  @mappings.all_with_key(it => it.target, new_id).keys()
}

pub fn State.mappings_touching(self, field_id: Str) -> List<Text> {
  @mappings_from(field_id) + @mappings_into(field_id)
}

// The ids of the old fields that feed a new one.
pub fn State.source_ids(self, new_id: Str) -> List<Text> {
  @mappings.all_with_key(it => it.target, new_id).map(row => row.value().old_id)
}
