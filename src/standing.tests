// Plays long runs of edits and decisions on the real server, and compares what people are sent with
// a plain model. That's written from NOTES.md, and forgets an acceptance wherever the server
// compares revisions.
import calls { Edit, Seen }
import random
import test_tabs { css }
import server/scenarios { TestClient }
import ../share/deed { Deed }
import ../share/definition { FieldName, Kind, Length, Note, Side }
import ./batches
import ./catalog
import ./crosswalks
import ./helpers { curator, developer, edit_field, remove_field, set_list }
import ./history
import ./main { play }
import ./mappings { Proposal }
import ./reviews
import ./shown
import ./worksheet

// ## The model

// Fields are numbered, with the old ones first. Each is text, a date or a term.
const old_count = 3
const field_count = 5

// Two short values fit in a long one with nothing to spare.
const lengths: List<Length?> = [10, 22, none]

fn side_of(field: Int) -> Side {
  if field < old_count { :old } else { :new }
}

fn room_in(field: Definition) -> Int? {
  if field.kind is :date { return 10 }
  try field.length
}

// `accepted` has losses in the words of `Model.losses`. `decided_to` is where it went when a
// curator last accepted or approved anything on it.
data Route {
  id: Text,
  from: Int,
  to: Int?,
  accepted: List<Text> = [],
  is_approved: Bool = false,
  decided_to: Int? = none,
  is_sent_back: Bool = false,
  pairs: Map<Text, Text> = Map(),  // A term that's left behind is paired with "".
}

// A sending back that hasn't been reconsidered.
data Complaint { from: Int, route_id: Text, reason: Text, reply: Text? = none }

// `deeds` are those that the latest step should have put in the history, and `canceled` has the
// ends that each decision which it canceled was made on.
type Model {
  fields: List<Definition>,
  lists: List<List<Text>> = List.filled(field_count, List<Text>()),
  routes: List<Route> = [],
  complaints: List<Complaint> = [],
  deeds: List<Deed> = [],
  canceled: List<(Int, Int?)> = [],
}

fn Model.is_disputed(self, from: Int) -> Bool { @complaints.any(it => it.from == from) }

fn Model.has_lists(self, route: Route) -> Bool {
  route.to is some(to) and not @lists[route.from].is_empty() and not @lists[to].is_empty()
}

fn Model.term_losses(self, route: Route, to: Int) -> List<Text> {
  if @fields[route.from].kind is not :term or @fields[to].kind is not :term { return [] }
  if not @has_lists(route) { return ["terms_unchecked"] }
  words = @lists[route.from]
  homes = words.map(word => copy (route.pairs.get(word) else word))
  var lost = "terms_lost", merged = "terms_merged", renamed = "terms_renamed"
  for at, home in homes {
    if not @lists[to].has(home) {
      lost.add(" {words[at]}>")
    } else if homes.count(it => it == home) > 1 {
      merged.add(" {words[at]}>{home}")
    } else if home != words[at] {
      renamed.add(" {words[at]}>{home}")
    }
  }

  [lost, merged, renamed].filter(it => it.has(' '))
}

fn Model.losses(self, route: Route) -> List<Text> {
  to = route.to else return ["dropped"]
  (source, target) = (@fields[route.from], @fields[to])
  others = @routes.filter(it => it.to == to and it.id != route.id).map(it => copy @fields[it.from])
  var losses = @term_losses(route, to)
  if source.kind != target.kind and target.kind is not :text { losses.push("converted") }
  has_several = source.is_repeating or (others.size > 0 and target.kind is not :text)
  if has_several and not target.is_repeating { losses.push("squeezed") }

  var needed = room_in(source)
  is_shared = others.size > 0 and not target.is_repeating
  if is_shared {
    sharers = others + [copy source]
    is_endless = sharers.any(it => it.is_repeating or room_in(it) is none)
    needed = if is_endless { none } else { sharers.sum(it => (room_in(it) else 0) + 2) - 2 }
  }

  if (is_shared or (target.kind is not :date and not @has_lists(route)))
      and room_in(target) is some(room) {
    if (needed else room + 1) > room { losses.push("shortened {needed else 0} {is_shared}") }
  }

  if others.size > 0 {
    losses.push("mixed {others.map(it => Text(it.name)).join(" ")}")
  }

  losses
}

fn Model.open_losses(self, route: Route, to: Int) -> List<Text> {
  @losses(route)
    .filter(it => route.to == to and not route.is_sent_back and not route.accepted.has(it))
}

fn Model.route_status(self, route: Route) -> Status {
  if route.is_sent_back { return :sent_back }
  if @losses(route).is_empty() {
    return if route.is_approved or not @is_disputed(route.from) { :lossless } else { :awaiting }
  }

  if @losses(route).all(it => route.accepted.has(it)) { :accepted } else { :awaiting }
}

fn Model.status(self, from: Int) -> Status {
  statuses = @routes.filter(route => route.from == from).map(route => @route_status(route))
  for worst in [Status.sent_back, :awaiting, :accepted, :lossless] {
    if statuses.has(worst) { return worst }
  }

  :unmapped
}

fn Model.supply(self, to: Int) -> Supply {
  sources = @routes.filter(route => route.to == to).map(route => copy @fields[route.from])
  target = @fields[to]
  if not target.is_required {
    return if sources.is_empty() { :unused } else { :fed }
  }

  if sources.is_empty() { return :unfilled }
  is_sure = @routes.any(route => {
    route.to == to
      and @fields[route.from].is_required
      and not @losses(route)
        .any(it => it.cut(' ').0 is "converted" | "terms_unchecked" | "terms_lost")
  })

  if is_sure { :fed } else { :patchy }
}

fn Model.may_route(self, id: Str, from: Int, to: Int?) -> Bool {
  siblings = @routes.filter(route => route.from == from and route.id != id)
  siblings.all(route => route.to is not none and to is not none and route.to != to)
}

// Cancels the acceptances of the routes that were edited, and any whose loss has changed. An
// approval goes in the same way.
fn Model.cancel(edit self, was_edited: fn(Route) -> Bool) {
  for at in 0..@routes.size {
    losses = if was_edited(@routes[at]) { List<Text>() } else { @losses(@routes[at]) }
    ends = (@routes[at].from, @routes[at].decided_to)
    for _ in 0..@routes[at].accepted.count(it => not losses.has(it)) {
      @deeds.push(:canceled)
      @canceled.push(ends)
    }

    @routes[at].accepted.retain(it => losses.has(it))
    if @routes[at].is_approved and (was_edited(@routes[at]) or not losses.is_empty()) {
      @routes[at].is_approved = false
      @deeds.push(:canceled_approval)
      @canceled.push(ends)
    }
  }
}

fn Model.note_edit(edit self, field: Int) {
  @deeds.push(:edited)
  for edit route in @routes {
    to = route.to else continue
    count = route.pairs.size
    (words, homes) = (copy @lists[route.from], copy @lists[to])
    route.pairs.retain((word, home) => words.has(word) and (home == "" or homes.has(home)))
    if route.pairs.size < count { @deeds.push(:revised) }
  }

  @cancel(route => route.from == field or route.to == field)
}

// ## Steps, which are taken on the server and in the model

type Run { dev: TestClient, cora: TestClient, ids: List<Text>, model: Model, last_entry: Text = "" }

fn Run.change_field(edit self, field: Int, choice: Int) {
  var changed = copy @model.fields[field]
  match choice {
    0 => changed.name = FieldName.of("{changed.name}x") else never
    1 => changed.is_required = not changed.is_required
    2 | 3 => changed.is_repeating = not changed.is_repeating
    4 | 5 => (changed.kind, changed.length) = (Kind.date, none)
    6..=8 => (changed.kind, changed.length) = (Kind.text, lengths[choice - 6])
    else => (changed.kind, changed.length) = (Kind.term, lengths[choice % 3])
  }

  edit_field(@dev, side_of(field), @ids[field], definition => { definition = copy changed })
  if changed == @model.fields[field] { return }
  @model.fields[field] = changed
  if changed.kind is not :term { @model.lists[field].clear() }
  @model.note_edit(field)
}

const vocabulary: List<Text> = ["ash", "elm", "oak"]

// Adds the word to the field's list, or takes it off.
fn Run.toggle_term(edit self, field: Int, word: Str) {
  words = vocabulary.filter(it => @model.lists[field].has(it) != (it == word))
  if @model.fields[field].kind is not :term {
    expect set_list(@dev, side_of(field), @ids[field], word) fails e and e.kind is :invalid
    return
  }

  set_list(@dev, side_of(field), @ids[field], words.join("\n"))
  @model.lists[field] = words
  @model.note_edit(field)
}

fn Run.pair(edit self, at: Int, word: Str, home: Str) {
  route = copy @model.routes[at]
  pasting = Server.crosswalks.paste(Seen.of(@look_at(at)), "{word}\t{home}")
  is_known = @model.has_lists(route)
    and @model.lists[route.from].has(word)
    and (home == "" or @model.lists[route.to else never].has(home))
  if not is_known {
    expect @dev.send(pasting) fails e and e.kind is :invalid
    return
  }

  @dev.send(pasting)
  if (route.pairs.get(word) else word) == home { return }
  @model.routes[at].pairs[word] = home
  @model.routes[at].pairs.retain((from, to) => from != to)
  @model.deeds.push(:revised)
  @model.cancel(it => it.id == route.id)
}

// Removes a field, and lists it again just as it was, but with no list.
fn Run.relist(edit self, field: Int) {
  is_dropped = @model.routes.any(route => route.from == field and route.accepted.has("dropped"))
  if @model.is_disputed(field) and not is_dropped {
    expect remove_field(@dev, side_of(field), @ids[field]) fails e and e.kind is :invalid
    return
  }

  remove_field(@dev, side_of(field), @ids[field])
  @model.lists[field].clear()
  @model.complaints.retain(it => it.from != field)
  @ids[field] = @dev.send(Server.catalog.add(side_of(field), @model.fields[field]))
  count = @model.routes.size
  @model.routes.retain(route => route.from != field and route.to != field)
  @model.deeds.append(List.filled(count - @model.routes.size + 1, Deed.removed))
  @model.cancel(_ => false)
  @model.deeds.push(:listed)
}

fn Run.connect(edit self, from: Int, to: Int?) {
  proposal = Proposal { new_id: to.map(it => copy @ids[it]), note: "Why" }
  proposing = Server.mappings.propose(@ids[from], proposal)
  if not @model.may_route("", from, to) {
    expect @dev.send(proposing) fails e and e.kind is :invalid
    return
  }

  @model.routes.push(Route { id: @dev.send(proposing), from, to })
  @model.deeds.push(:proposed)
  @model.cancel(_ => false)
}

fn Run.look_at(self, at: Int) -> shown.Mapping {
  route = @model.routes[at]
  listed = @cora.send(Server.worksheet.old_detail(@ids[route.from])).mappings
  copy (listed.first_where(mapping => mapping.id == route.id) else never)
}

fn Run.disconnect(edit self, at: Int) {
  @dev.send(Server.mappings.remove(Seen.of(@look_at(at))))
  _ = @model.routes.remove(at)
  @model.deeds.push(:removed)
  @model.cancel(_ => false)
}

// Rewords the mapping, which may get another home too.
fn Run.revise(edit self, at: Int, to: Int?) {
  mapping = @look_at(at)
  was = Proposal { new_id: mapping.target?.id, note: mapping.note }
  note = if was.note == "Why" { "Reworded" } else { "Why" }
  now = Proposal { new_id: to.map(it => copy @ids[it]), note: Note.of(note) else never }
  revising = Server.mappings.revise(mapping.id, Edit.of(was, now))
  if not @model.may_route(mapping.id, @model.routes[at].from, to) {
    expect @dev.send(revising) fails e and e.kind is :invalid
    return
  }

  _ = @dev.send(revising)
  if @model.routes[at].to != to { @model.routes[at].pairs = Map() }
  @model.routes[at].to = to
  @model.deeds.push(:revised)
  @model.cancel(route => route.id == mapping.id)
}

// Sends the mapping back, or else has it resubmitted or reconsidered.
fn Run.hand_over(edit self, at: Int, is_by_curator: Bool) {
  seen = Seen.of(@look_at(at))
  edit route = @model.routes[at]
  route.is_sent_back = not route.is_sent_back
  if route.is_sent_back {
    route.accepted.clear()
    route.is_approved = false
    reason = "No, after {@last_entry}"
    @cora.send(Server.reviews.send_back(seen, Note.of(reason) else never))
    @model.complaints.push(Complaint { from: route.from, route_id: route.id, reason })
    @model.deeds.push(:sent_back)
    return
  }

  open = @model.complaints.find_last_where(it => it.route_id == route.id) else never
  if is_by_curator {
    @cora.send(Server.reviews.reconsider(seen))
    _ = @model.complaints.remove(open)
    @model.deeds.push(:reconsidered)
  } else {
    @dev.send(Server.reviews.resubmit(seen, "Done"))
    @model.complaints[open].reply = "Done"
    @model.deeds.push(:resubmitted)
  }
}

fn Run.accept_one(edit self, at: Int) {
  if @model.routes[at].is_sent_back { return @hand_over(at, false) }
  mapping = @look_at(at)
  position = mapping.findings.find_where(it => it.acceptance is none) else return @approve(at)
  @cora.send(Server.reviews.accept(Seen.of(mapping), mapping.findings[position].loss, ""))
  accepted = copy @model.losses(@model.routes[at])[position]
  @model.routes[at].accepted.push(accepted)
  @model.routes[at].decided_to = @model.routes[at].to
  @model.deeds.push(:accepted)
}

// Accepts every open loss of a new field, and returns how many there were.
fn Run.accept_open(edit self, to: Int) -> Int {
  batch = @cora.send(Server.worksheet.new_detail(@ids[to])).batch
  accepting = Server.batches.accept(Seen.of(batch), "")
  open = @model.routes.map(route => @model.open_losses(route, to))
  count = open.sum(losses => losses.size)
  if count == 0 {
    expect @cora.send(accepting) fails e and e.kind is :invalid
    return 0
  }

  expect @cora.send(accepting) == count
  for at, losses in open {
    @model.routes[at].accepted.extend(losses)
    if not losses.is_empty() { @model.routes[at].decided_to = to }
  }

  @model.deeds.append(List.filled(count, Deed.accepted))
  count
}

fn Run.approve(edit self, at: Int) {
  approving = Server.reviews.approve(Seen.of(@look_at(at)), "")
  if @model.route_status(@model.routes[at]) is not :awaiting {
    expect @cora.send(approving) fails e and e.kind is :invalid
    return
  }

  @cora.send(approving)
  @model.routes[at].is_approved = true
  @model.routes[at].decided_to = @model.routes[at].to
  @model.deeds.push(:approved)
}

fn Run.withdraw_one(edit self, at: Int) {
  mapping = @look_at(at)
  if @model.routes[at].is_approved {
    @cora.send(Server.reviews.withdraw_approval(Seen.of(mapping)))
    @model.routes[at].is_approved = false
    @model.deeds.push(:withdrew_approval)
    return
  }

  position = mapping.findings.find_where(it => it.acceptance is not none) else return
  @cora.send(Server.reviews.withdraw(Seen.of(mapping), mapping.findings[position].loss))
  withdrawn = copy @model.losses(@model.routes[at])[position]
  @model.routes[at].accepted.retain(it => it != withdrawn)
  @model.deeds.push(:withdrew)
}

// ## Comparing the two

fn in_models_words(loss: Loss) -> Text {
  match loss {
    :shortened(short) => "shortened {short.needed else 0} {short.is_shared}"
    :mixed(names) => "mixed {names.join(" ")}"
    :terms_lost(tally) | :terms_merged(tally) | :terms_renamed(tally) => {
      moves = tally.first.map(it => "{it.from}>{it.to else ""}")
      "{loss.category().name} {moves.join(" ")}"
    }
    else => Text(loss.category().name)
  }
}

fn Run.check_mappings(self) {
  for from in 0..old_count {
    detail = @cora.send(Server.worksheet.old_detail(@ids[from]))
    routes = @model.routes.filter(route => route.from == from)
    expect detail.status == @model.status(from) and detail.mappings.size == routes.size
    latest = @model.complaints.last_where(it => it.from == from)
    expect detail.dispute.map(it => Text(it.reason.words)) == latest?.reason
    expect detail.dispute?.reply.map(it => Text(it.words)) == latest?.reply
    for at, route in routes {
      expect detail.mappings[at].dispute == detail.dispute
      expect (detail.mappings[at].approval is not none) == route.is_approved
      findings = detail.mappings[at].findings
      expect findings.map(it => (in_models_words(it.loss), it.acceptance is not none))
        == @model.losses(route).map(it => (copy it, route.accepted.has(it)))
    }
  }

  rows = @cora.send(Server.worksheet.old_fields())
  expect rows.size == old_count
  for row in rows {
    expect row.status == @model.status(@ids.find(row.id) else never)
  }
}

// The subjects of the latest step's cancellations, in one field's history or in the whole.
fn Run.cancellations(self, field_id: Text?) -> List<Text> {
  entries = @cora.send(Server.history.page(field_id, none)).entries.reversed()
  added = entries.filter(it => it.id > @last_entry and it.deed is :canceled | :canceled_approval)
  added.map(it => copy it.subject)
}

fn Model.title(self, ends: (Int, Int?)) -> Text {
  "{@fields[ends.0].name} → {ends.1.map(to => Text(@fields[to].name)) else "(left behind)"}"
}

fn Run.check_cancellations(self) {
  expect @cancellations(none) == @model.canceled.map(ends => @model.title(ends))
  for field, id in @ids {
    own = @model.canceled.filter(((from, to)) => from == field or to == field)
    expect @cancellations(id) == own.map(ends => @model.title(ends))
  }
}

fn Run.check_history(edit self) {
  if not @model.canceled.is_empty() { @check_cancellations() }
  entries = @cora.send(Server.history.page(none, none)).entries
  added = entries.filter(entry => entry.id > @last_entry).reversed()
  expect added.map(entry => entry.deed) == @model.deeds
  @last_entry = copy entries[0].id
  @model.deeds.clear()
  @model.canceled.clear()
}

// No proof covers the page, so this reads the badges off it. Its tables are in the order of ids.
fn Run.check_page(self) {
  listed = List.filled_by(field_count, field => field).sorted_by(field => @ids[field][..])
  statuses = listed.filter(it => it < old_count).map(it => @model.status(it))
  supplies = listed.filter(it => it >= old_count).map(it => @model.supply(it))
  tab = @cora.open_tab("/old")
  expect tab.texts(css("tbody .standing")) == statuses.map(it => Text(it.label))
  tab.visit("/new")
  expect tab.texts(css("tbody .standing")) == supplies.map(it => Text(it.label))

  tab.visit("/")
  settled = statuses.count(it => it is :accepted | :lossless)
  expect tab.texts(css("h1")) == ["{settled} of 3 old fields settled"]
  expect tab.count(css(".gaps a")) == supplies.count(it => it is :unfilled | :patchy)

  tab.visit("/map")
  expect tab.texts(css("a.old small")) == statuses.map(it => Text(it.label))
  expect tab.texts(css("a.new small")).sorted() == supplies.map(it => Text(it.label)).sorted()
  for status in Status.all {
    count = @model.routes.count(route => @model.route_status(route) == status)
    expect tab.count(css("path.is-{status.name}")) == count
  }

  for tray in [Status.awaiting, :sent_back, :accepted] {
    tab.visit("/review?tray={tray.name}")
    routes = @model.routes.filter(route => @model.route_status(route) == tray)
    expect tab.texts(css("[role=tab][aria-selected=true]")) == ["{tray.label} ({routes.size})"]
    expect tab.count(css(".losses li:not(.approval)"))
      == routes.sum(route => @model.losses(route).size)
    expect tab.count(css(".losses li.accepted")) == routes.sum(route => route.accepted.size)
    expect tab.count(css(".approval")) == routes.count(route => @model.losses(route).is_empty())
  }

  for to in old_count..field_count {
    tab.visit("/new/{@ids[to]}")
    open = @model.routes.sum(route => @model.open_losses(route, to).size)
    offers: List<Text> = if open >= 2 { ["Accept all {open} losses"] } else { [] }
    expect tab.texts(css(".section-heading > button")) == offers
  }

  tab.close()
}

test "after any run of edits and decisions, just the right fields are settled"
    with scenarios, test_tabs {
  set_time_limit(6m)
  play(() => {
    dev = developer()
    fields = List.filled_by(field_count, i => Definition {
      name: FieldName.of("F{i}") else never,
      length: 10,
      is_required: i % 2 == 0,
    })

    ids = List.filled_by(field_count, i => dev.send(Server.catalog.add(side_of(i), fields[i])))
    model = Model { fields, deeds: List.filled(field_count, Deed.listed) }
    var run = Run { dev, cora: curator(), ids, model }, dice = random.new(each(1, 2, 3))
    var statuses = Set<Status>(), deeds = Set<Deed>(), losses = Set<Text>(), largest_batch = 0

    // Terms only come up after the first 300 steps, and then most fields become term fields.
    for step in 1..=750 {
      has_terms = step > 300
      count = run.model.routes.size
      at = dice.below(max(count, 1))
      home: Int? = if dice.below(5) == 0 { none } else { old_count + dice.below(2) }
      match if count == 0 {
        0
      } else {
        dice.below(if has_terms { 56 } else { 24 })
      } {
        0..=2 => run.connect(dice.below(old_count), home)
        3..=6 =>
          run.change_field(dice.below(field_count), dice.below(if has_terms { 60 } else { 9 }))
        7 => run.relist(dice.below(field_count))
        8 => run.disconnect(at)
        9 => run.revise(at, home)
        10 => run.revise(at, run.model.routes[at].to)
        11 | 12 => run.hand_over(at, true)
        13 => run.withdraw_one(at)
        24..=35 => {
          field = dice.below(field_count)
          missing = vocabulary.first_where(it => not run.model.lists[field].has(it))
          run.toggle_term(field, copy (missing else vocabulary[dice.below(3)]))
        }
        36..=47 => run.pair(at, vocabulary[dice.below(3)], vocabulary.get(dice.below(4)) else "")
        else => run.accept_one(at)
      }

      for from in 0..old_count { _ = statuses.add(run.model.status(from)) }
      for deed in run.model.deeds { _ = deeds.add(deed) }
      for route in run.model.routes {
        for accepted in route.accepted { _ = losses.add(accepted.cut(' ').0) }
      }

      run.check_mappings()
      run.check_history()
      if step % 50 == 0 { run.check_page() }
      if step % 15 == 0 {
        largest_batch = max(largest_batch, run.accept_open(old_count + step % 2))
        run.check_mappings()
        run.check_history()
      }
    }

    // The run has reached every status, every loss, and every deed but an import.
    expect statuses.size == Status.all.size and losses.size == Category.all.size
    expect deeds.size == Deed.all.size - 1 and largest_batch >= 4
  })
}
