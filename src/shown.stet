// Fields and mappings as the page is sent them.
import ../share/definition { Definition, Note, Side }
import ../share/loss { Loss }
import ../share/status { Status }
import ./account
import ./standing
import ./state { State }

pub data Field { key id: Text, side: Side, definition: Definition }

pub fn field(db: State, id: Str) -> Field {
  saved = db.field(id)
  Field { id, side: saved.side, definition: saved.definition }
}

// It has no `target` if the source is left behind.
pub data Mapping {
  key id: Text,
  source: Field,
  target: Field?,
  note: Note,
  author: Text,
  losses: List<Loss>,
  status: Status,
}

pub fn mapping(db: State, id: Str) -> Mapping {
  saved = db.mapping(id)
  Mapping {
    id,
    source: field(db, saved.old_id),
    target: saved.new_id.map(new_id => field(db, new_id)),
    note: saved.note,
    author: account.name_of(db, saved.author_id),
    losses: standing.losses_of(db, saved.old_id, saved.new_id),
    status: standing.mapping_status(db, id),
  }
}
