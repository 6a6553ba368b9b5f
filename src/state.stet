// What the server saves, and the rules that it follows. Rows are held in memory, and each change is
// synced to a log on disk before the reply is sent.
import unicode
import server/members
import server/saved_state
import server/store
import ../share/definition { Definition, Side }
import ./roles { Role }

pub type UserName = Text
  where not it.is_blank() and it.char_count() <= 100, "Enter a name of up to 100 characters."

// `revision` goes up with each edit.
pub data Field { side: Side, definition: Definition, revision: Int = 1 }

pub data FieldIndexes { name: store.Index<(Text, Text)> }

pub FieldIndexes is store.Indexes<Text, Field> {
  fn add_keys(edit self, _id: Text, field: Field) {
    @name.add_unique(name_key(field.side, field.definition.name))
  }
}

// No two fields of one system have the same name, whatever its case.
pub fn name_key(side: Side, name: Str) -> (Text, Text) { (side.name, unicode.name_key(name)) }

pub type State {
  // By user id. Show these to others, and not email addresses.
  pub names: store.Table<Text, UserName> = store.Table(),

  // By id, which is the order that they were listed in.
  pub fields: store.Table<Text, Field, store.InMemory, FieldIndexes> = store.Table(),
}

pub State is store.Tables

pub const database = saved_state.Database<State>.new()

// Users sign in with an email address that they've shown is theirs. Their session is in a cookie.
pub const store_options: saved_state.Options = saved_state.Options {
  members: members.Options {
    token_transport: :cookie,
    names: :confirmed_emails,
    top_role: Role.admin.rank(),  // so that an admin who leaves can be removed by another
  },
}

pub State is saved_state.Stored {
  keeps_members = true
  keeps_jobs = true
  staff_role = Role.admin.rank()

  // This runs after every change, whichever mutation made it. If a rule is broken, nothing is
  // saved. The roles are named here and not asked of access.stet, so that a slip there is caught.
  fn rules(before: State, after: State, edit tx: saved_state.Tx) {
    State { names, fields } = after
    is_admin = tx.role == Role.admin.rank()
    is_developer = tx.role == Role.developer.rank() or is_admin

    only_own_name = names.all_changes(before.names, (member_id, _, _) => member_id == tx.user_id)
    tx.guard_rule("only an admin can set someone else's name", only_own_name or is_admin)

    only_developers = fields.all_changes(before.fields, (_, _, _) => is_developer)
    kept_only_developers = tx.keeps_rule("only a developer changes a field", only_developers)
    proved require kept_only_developers
  }
}
