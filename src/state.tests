// These tests break each rule on purpose. The mutations never do, so nothing else would notice if
// one were weakened or removed.
import ../share/crosswalk { Pair }

fn field(side: Side, name: Str) -> Field { Field { side, definition: Definition { name } } }

fn mapping(old_id: Str, new_id: Text?) -> Mapping {
  Mapping { old_id, new_id, note: "", author_id: "ann" }
}

fn remark(author_id: Str) -> Remark { Remark { author_id, at: Moment.epoch(), words: "" } }

const first_revisions = Basis { mapping: 1, source: 1, target: 1 }

fn acceptance(loss: Loss?, author_id: Str, basis: Basis = first_revisions) -> Acceptance {
  Acceptance { loss, basis, remark: remark(author_id) }
}

fn event(author_id: Str) -> Event {
  Event {
    deed: :sent_back,
    subject: "",
    detail: "",
    field_ids: ["maker"],
    remark: remark(author_id),
  }
}

// Maker feeds Artist, which Cora has sent back. Shelf has no mapping. Town and Region both feed
// Place, and Cora has accepted that for Town.
fn starting_state() -> State {
  var start = State {}
  maker = Definition { name: "Maker", is_repeating: true }
  start.fields.insert("maker", Field { side: :old, definition: maker })
  start.fields.insert("shelf", field(:old, "Shelf"))
  start.fields.insert("artist", field(:new, "Artist"))
  start.mappings.insert("first", mapping("maker", "artist"))
  start.objections.insert("first", Objection { reason: remark("cora") })
  start.fields.insert("town", field(:old, "Town"))
  start.fields.insert("region", field(:old, "Region"))
  start.fields.insert("place", field(:new, "Place"))
  start.mappings.insert("from town", mapping("town", "place"))
  start.mappings.insert("from region", mapping("region", "place"))
  start.acceptances.insert(("from town", "mixed"), acceptance(:mixed(["Region"]), "cora"))
  start.events.insert("1", event("cora"))
  start
}

// Returns whether the rules let Ann make this edit, in this role.
fn is_allowed(role: Role, make_edit: fn(edit State)) -> Bool {
  is_allowed_after(starting_state(), role, make_edit)
}

fn is_allowed_after(before: State, role: Role, make_edit: fn(edit State)) -> Bool {
  var after = copy before, tx = saved_state.fake_tx("ann", Moment.epoch(), role.rank())
  make_edit(edit after)
  saved_state.run_rules(before, after, edit tx)
  tx.broken_rule is none
}

test "only an admin can set someone else's name" (role: Role) {
  expect is_allowed(role, db => db.names.put("ann", "Ann"))
  expect is_allowed(role, db => db.names.put("bo", "Bo")) == (role is :admin)
}

fn discard_first(edit db: State) {
  db.mappings.remove("first")
  db.objections.remove("first")
  db.past_objections.put("maker", Objection { reason: remark("cora") })
}

test "only a developer changes a field or a mapping" (role: Role) {
  is_developer = role is :developer | :admin
  expect is_allowed(role, db => db.fields.put("title", field(:old, "Title"))) == is_developer
  expect is_allowed(role, db => db.fields.remove("shelf")) == is_developer
  expect is_allowed(role, db => db.mappings.put("second", mapping("shelf", none))) == is_developer
  expect is_allowed(role, db => discard_first(edit db)) == is_developer
}

test "a mapping goes from an old field to a new one" {
  expect is_allowed(:developer, db => db.mappings.put("second", mapping("shelf", "artist")))
  wrong = each(mapping("shelf", "maker"), mapping("artist", "artist"), mapping("shelf", "gone"))
  expect not is_allowed(:developer, db => db.mappings.put("second", wrong))
  expect not is_allowed(:developer, db => db.fields.remove(each("maker", "artist")))
}

test "no field is mapped twice to one place, or also left behind" {
  expect not is_allowed(:developer, db => db.mappings.put("second", mapping("maker", "artist")))
  expect not is_allowed(:developer, db => db.mappings.put("second", mapping("maker", none)))
}

test "no pair names a term that isn't on its list" {
  var start = starting_state()
  for id in ["maker", "artist"] {
    start.fields.put(id, Field { ..start.field(id), list: term_list.read("roy\n{id}") })
  }

  pair = Pair {
    from: each("maker", "artist"),
    to: each(none, some(Text("artist")), some(Text("maker"))),
  }

  paired = Mapping {
    ..start.mapping("first"),
    pairs: Pairs { all: Frozen.of([pair]) },
    revision: 2,
  }

  is_listed = pair.from == "maker" and pair.to != "maker"
  expect is_allowed_after(start, :developer, db => db.mappings.put("first", paired)) == is_listed
  if not is_listed { return }

  start.mappings.put("first", paired)
  id = each("maker", "artist")
  shorter = Field { ..start.field(id), list: term_list.read("roy"), revision: 2 }
  expect is_allowed_after(start, :developer, db => db.fields.put(id, shorter))
    == (id == "artist" and pair.to is none)
}

test "each edit of a field or a mapping makes a new revision" {
  revision = each(0, 1, 2)
  renamed = Field { ..field(:old, "Makers"), revision }
  expect is_allowed(:developer, db => db.fields.put("maker", renamed)) == (revision == 2)
  dropped = Mapping { ..mapping("maker", none), revision }
  expect is_allowed(:developer, db => db.mappings.put("first", dropped)) == (revision == 2)
}

fn accept(edit db: State, author_id: Str, basis: Basis = first_revisions) {
  db.acceptances.put(("from region", "mixed"), acceptance(:mixed(["Town"]), author_id, basis))
}

test "only a curator accepts a loss, and in their own name" (role: Role) {
  expect is_allowed(role, db => accept(edit db, "ann")) == (role is :curator)
  expect not is_allowed(role, db => accept(edit db, "bo"))
}

test "a loss is accepted for the mapping and fields as they are" {
  basis = Basis { mapping: each(1, 2), source: each(1, 2), target: some(each(1, 2)) }
  expect is_allowed(:curator, db => accept(edit db, "ann", basis)) == (basis == first_revisions)
}

test "only a loss that's flagged is accepted" {
  loss = each(Loss.squeezed, Loss.mixed(["Town", "Shelf"]))
  key = (Text("from region"), Text(loss.category().name))
  expect not is_allowed(:curator, db => db.acceptances.put(key, acceptance(loss, "ann")))
}

test "only a curator approves, and only a mapping that has no loss" (role: Role) {
  var start = starting_state()
  start.fields.insert("bay", field(:new, "Bay"))
  start.mappings.insert("from shelf", mapping("shelf", "bay"))
  id = each("from shelf", "from region")
  expect is_allowed_after(
    start,
    role,
    db => db.acceptances.put((id, approval), acceptance(none, "ann")),
  ) == (role is :curator and id == "from shelf")
}

type Upset =
  | third_joins
  | neighbor_leaves
  | neighbor_is_renamed
  | source_is_edited
  | home_is_edited
  | is_reworded

fn upset_town(edit db: State, upset: Upset) {
  match upset {
    :third_joins => db.mappings.put("from shelf", mapping("shelf", "place"))
    :neighbor_leaves => db.mappings.remove("from region")
    :neighbor_is_renamed => db.fields.put("region", Field { ..field(:old, "Area"), revision: 2 })
    :source_is_edited => db.fields.put("town", Field { ..field(:old, "City"), revision: 2 })
    :home_is_edited => db.fields.put("place", Field { ..field(:new, "Origin"), revision: 2 })
    :is_reworded =>
      db.mappings.put("from town", Mapping { ..mapping("town", "place"), revision: 2 })
  }
}

test "an edit that makes an acceptance lapse has to remove it" {
  (upset, is_removed) = (each(Upset.all), each(true, false))
  expect is_removed == is_allowed(:developer, db => {
    upset_town(edit db, upset)
    if is_removed { db.acceptances.remove(("from town", "mixed")) }
  })
}

test "only a curator takes back an acceptance that hasn't lapsed" (role: Role) {
  expect is_allowed(role, db => db.acceptances.remove(("from town", "mixed"))) == (role is :curator)
}

test "no decision outlives its mapping" {
  expect not is_allowed(:developer, db => db.mappings.remove(each("first", "from town")))
  expect not is_allowed(:curator, db => db.objections.put("gone", Objection {
    reason: remark("ann"),
  }))
}

test "a mapping that's sent back has no acceptance" {
  is_removed = each(true, false)
  expect is_removed == is_allowed(:curator, db => {
    db.objections.put("from town", Objection { reason: remark("ann") })
    if is_removed { db.acceptances.remove(("from town", "mixed")) }
  })

  // Maker's one loss can be accepted once the objection has gone.
  expect is_removed == is_allowed(:curator, db => {
    db.acceptances.put(("first", "squeezed"), acceptance(:squeezed, "ann"))
    if is_removed { db.objections.remove("first") }
  })
}

fn object(edit db: State, curator_id: Str, replier_id: Str? = none) {
  reply = replier_id.map(id => remark(id))
  db.objections.put("first", Objection { reason: remark(curator_id), reply })
}

test "only a curator sends a mapping back, and a developer can only reply" (role: Role) {
  expect is_allowed(role, db => object(edit db, "ann")) == (role is :curator)
  expect is_allowed(role, db => db.objections.remove("first")) == (role is :curator)
  expect is_allowed(role, db => object(edit db, "cora", "ann")) == (role is :developer | :admin)
  expect not is_allowed(role, db => object(edit db, "bo"))
  expect not is_allowed(role, db => object(edit db, "cora", "bo"))
  expect not is_allowed(role, db => object(edit db, "bo", "ann"))
}

// Maker is disputed, and has no mapping.
fn after_discarding() -> State {
  var start = starting_state()
  discard_first(edit start)
  start
}

fn remove_maker(edit db: State) {
  db.past_objections.remove("maker")
  db.fields.remove("maker")
}

test "a dispute outlasts its mapping" (role: Role) {
  expect not is_allowed(role, db => {
    db.mappings.remove("first")
    db.objections.remove("first")
  })

  expect not is_allowed_after(after_discarding(), role, db => db.past_objections.remove("maker"))
}

test "a disputed field of the team's own only goes if its drop is accepted" {
  is_accepted = each(true, false)
  var start = after_discarding()
  start.mappings.insert("drop", mapping("maker", none))
  if is_accepted {
    basis = Basis { ..first_revisions, target: none }
    start.acceptances.insert(("drop", "dropped"), acceptance(:dropped, "cora", basis))
  }

  expect is_accepted == is_allowed_after(start, each(Role.developer, Role.admin), db => {
    db.acceptances.remove(("drop", "dropped"))
    db.mappings.remove("drop")
    remove_maker(edit db)
  })
}

test "a disputed field with no accepted drop only goes if an admin removes the whole sample" (
  role: Role,
  is_sample: Bool,
  is_whole: Bool,
) {
  var start = after_discarding()
  start.fields.put("maker", Field { ..start.field("maker"), is_sample })
  start.fields.put("shelf", Field { ..start.field("shelf"), is_sample: true })
  expect (role is :admin and is_sample and is_whole) == is_allowed_after(start, role, db => {
    remove_maker(edit db)
    if is_whole { db.fields.remove("shelf") }
  })
}

test "a past objection is one that was made, and stays until a later one" (role: Role) {
  made = Objection { reason: remark("cora") }
  forged = each(Objection { reason: remark("ann") }, Objection { ..made, reply: remark("cora") })
  expect not is_allowed(role, db => db.past_objections.put("maker", forged))
  expect not is_allowed(role, db => db.past_objections.put("shelf", made))

  var start = starting_state()
  start.past_objections.put("maker", Objection {
    reason: Remark { ..made.reason, at: made.reason.at + 1s },
  })

  expect not is_allowed_after(start, role, db => db.past_objections.put("maker", made))
}

test "the history is only added to, and in one's own name" (role: Role) {
  expect is_allowed(role, db => db.events.put("2", event("ann")))
  expect not is_allowed(role, db => db.events.put("2", event("bo")))
  expect not is_allowed(role, db => db.events.put("1", event("ann")))
  expect not is_allowed(role, db => db.events.remove("1"))
}
