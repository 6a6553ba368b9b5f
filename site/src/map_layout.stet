// Where things go on the map. Old fields go down the left in order, one to a row.
import ../../src/worksheet { Wire }

// Gives each new field a row. That's beside the first old field that feeds it, or the next free
// one, which keeps the lines short. Those that nothing feeds come last.
pub fn new_rows(old_ids: [Text], new_ids: [Text], wires: [Wire]) -> Map<Text, Int> {
  old_rows = rows_in_order(old_ids)
  var rows = Map<Text, Int>(), next_free = 0
  for wire in wires.sorted_by(it => old_rows.get(it.old_id) else 0) {
    new_id = wire.new_id else continue
    if rows.has(new_id) { continue }
    row = max(next_free, old_rows.get(wire.old_id) else 0)
    rows[new_id] = row
    next_free = row + 1
  }

  for new_id in new_ids {
    if rows.has(new_id) { continue }
    rows[new_id] = next_free
    next_free += 1
  }

  rows
}

pub fn rows_in_order(ids: [Text]) -> Map<Text, Int> {
  var rows = Map<Text, Int>()
  for row, id in ids { rows[id] = row }
  rows
}

test "a new field sits beside its first source, and no two share a row" {
  ends = [("d", "x"), ("b", "x"), ("b", "y"), ("c", "z")]
  wires = ends.map(((old_id, new_id)) => Wire { id: "", old_id, new_id, status: :lossless })
  rows = new_rows(["a", "b", "c", "d"], ["unfed", "z", "y", "x"], wires)
  expect rows.map((id, row) => "{id} {row}") == ["x 1", "y 2", "z 3", "unfed 4"]
}
