// Plays long runs of edits and decisions on the real server, and compares each old field's status
// with a plain model that clears a flag wherever the server compares revisions.
import calls { Edit, Seen }
import random
import server/scenarios { TestClient }
import ../share/definition { Length, Side }
import ./helpers { add_text, curator, developer, edit_field, map_to }
import ./main { play }
import ./mappings { Proposal }
import ./reviews
import ./shown
import ./worksheet

// Fields are numbered, with the old ones first. Each new one holds several values, so a mapping can
// only be shortened or mixed.
const old_count = 3
const field_count = 5

data Route {
  from: Int,
  to: Int,
  may_shorten: Bool = false,
  may_mix: Bool = false,
  is_sent_back: Bool = false,
}

type Model { lengths: List<Length> = List.filled(field_count, 10), routes: List<Route> = [] }

fn Model.status(self, from: Int) -> Status {
  routes = @routes.filter(route => route.from == from)
  if routes.is_empty() { return :unmapped }
  if routes.any(route => route.is_sent_back) { return :sent_back }
  if routes.any(it => (@shortens(it) and not it.may_shorten) or (@mixes(it) and not it.may_mix)) {
    return :awaiting
  }

  if routes.any(route => @shortens(route) or @mixes(route)) { :accepted } else { :lossless }
}

fn Model.shortens(self, route: Route) -> Bool { @lengths[route.from] > @lengths[route.to] }

fn Model.mixes(self, route: Route) -> Bool { @routes.count(other => other.to == route.to) > 1 }

fn Model.cancel_mixing(edit self, to: Int) {
  for edit route in @routes {
    if route.to == to { route.may_mix = false }
  }
}

fn Route.cancel(edit self) { (@may_shorten, @may_mix) = (false, false) }

type Run { dev: TestClient, cora: TestClient, ids: List<Text>, model: Model = Model {} }

fn Run.resize(edit self, field: Int) {
  length: Length = if @model.lengths[field] == 10 { 20 } else { 10 }
  side: Side = if field < old_count { :old } else { :new }
  edit_field(@dev, side, @ids[field], definition => { definition.length = length })
  @model.lengths[field] = length
  for edit route in @model.routes {
    if route.from == field or route.to == field { route.cancel() }
  }
}

fn Run.connect(edit self, from: Int, to: Int) {
  if @model.routes.any(route => route.from == from and route.to == to) { return }
  _ = map_to(@dev, @ids[from], @ids[to])
  @model.cancel_mixing(to)
  @model.routes.push(Route { from, to })
}

fn Run.look_at(self, at: Int) -> shown.Mapping {
  route = @model.routes[at]
  listed = @cora.send(Server.worksheet.old_detail(@ids[route.from])).mappings
  copy (listed.first_where(mapping => mapping.target?.id == @ids[route.to]) else never)
}

fn Run.disconnect(edit self, at: Int) {
  @dev.send(Server.mappings.remove(Seen.of(@look_at(at))))
  removed = @model.routes.remove(at)
  @model.cancel_mixing(removed.to)
}

fn Run.reword(edit self, at: Int) {
  mapping = @look_at(at)
  was = Proposal { new_id: mapping.target?.id, note: mapping.note }
  now = Proposal { ..was, note: if was.note == "" { "Reworded" } else { "" } }
  _ = @dev.send(Server.mappings.revise(mapping.id, Edit.of(was, now)))
  @model.routes[at].cancel()
}

// Sends the mapping back, or resubmits it if it has been.
fn Run.hand_over(edit self, at: Int) {
  seen = Seen.of(@look_at(at))
  if @model.routes[at].is_sent_back {
    @dev.send(Server.reviews.resubmit(seen, "Done"))
  } else {
    @cora.send(Server.reviews.send_back(seen, "No"))
    @model.routes[at].cancel()
  }

  @model.routes[at].is_sent_back = not @model.routes[at].is_sent_back
}

fn Run.accept_one(edit self, at: Int) {
  if @model.routes[at].is_sent_back { return @hand_over(at) }
  mapping = @look_at(at)
  finding = mapping.findings.first_where(it => it.acceptance is none) else return
  @cora.send(Server.reviews.accept(Seen.of(mapping), finding.loss, ""))
  edit route = @model.routes[at]
  if finding.loss is :mixed(_) { route.may_mix = true } else { route.may_shorten = true }
}

test "after any run of edits and decisions, just the right fields are settled" with scenarios {
  set_time_limit(2m)
  play(() => {
    dev = developer()
    ids = List.filled_by(field_count, i => {
      add_text(dev, if i < old_count { :old } else { :new }, "F{i}", 10, is_repeating: true)
    })

    var run = Run { dev, cora: curator(), ids }, dice = random.new(each(1, 2, 3))
    var reached = Set<Status>()
    for _ in 0..200 {
      count = run.model.routes.size
      match if count == 0 { 0 } else { dice.below(12) } {
        0 | 1 => run.connect(dice.below(old_count), old_count + dice.below(2))
        2 => run.resize(dice.below(field_count))
        3 => run.disconnect(dice.below(count))
        4 => run.reword(dice.below(count))
        5 => run.hand_over(dice.below(count))
        else => run.accept_one(dice.below(count))
      }

      statuses = run.cora.send(Server.worksheet.old_fields()).map(field => field.status)
      expect statuses == List.filled_by(old_count, from => run.model.status(from))
      for found in statuses { _ = reached.add(found) }
    }

    expect reached.size == Status.all.size
  })
}
