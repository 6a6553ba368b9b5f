// Both systems side by side, with a line for each mapping.
import ../../share/status { Status }
import ../../src/worksheet { FieldMap, Wire }
import ./layout { Shell }
import ./map_layout

view MapScreen() at "/map" in Shell {
  live map = await Server.worksheet.field_map()

  <title>"Map"</title>
  <header>
    <hgroup>
      <h1>"Map"</h1><p>"Each line is a mapping. Point at a field to follow its lines."</p>
    </hgroup>
  </header>
  if @map.old_fields.is_empty() and @map.new_fields.is_empty() {
    <p class="empty">"No fields have been listed yet."</p>
  } else {
    <ul class="row legend">
      for status in Status.all.reversed() { <li class="is-{status.name}">{status.label}</li> }
    </ul>
    <Diagram map={@map}/>
  }
}

view Diagram(map: FieldMap) {
  var pointed_at: Text? = none
  live old_ids = map.old_fields.map(field => copy field.id)
  live old_rows = map_layout.rows_in_order(@old_ids)
  live new_rows =
    map_layout.new_rows(@old_ids, map.new_fields.map(field => copy field.id), map.wires)
  live row_count = max(@old_ids.size, (@new_rows.values().max() else 0) + 1)

  <div class="diagram-headings"><h2>"Old system"</h2><h2>"New system"</h2></div>
  <div class="diagram" class.following={@pointed_at is not none}>
    for row, field in map.old_fields {
      <Stop
        href="/old/{field.id}"
        class="old is-{field.status.name}"
        row={row}
        on.point={@pointed_at = if value { field.id } else { none }}
      >
        <span>{field.definition.name}</span><small>{field.status.label}</small>
      </Stop>
    }
    <svg
      viewBox="0 0 100 {@row_count * 10}"
      preserveAspectRatio="none"
      style.grid-row="1 / span {@row_count}"
      aria-hidden="true"
    >
      for wire in map.wires {
        <path
          class="is-{wire.status.name}"
          class.dropped={wire.new_id is none}
          class.followed={@pointed_at is some(id) and (wire.old_id == id or wire.new_id == id)}
          d={path_of(wire, @old_rows, @new_rows)}
        />
      }
    </svg>
    for field in map.new_fields.sorted_by(it => @new_rows.get(it.id) else 0) {
      <Stop
        href="/new/{field.id}"
        class="new is-{field.supply.name}"
        row={@new_rows.get(field.id) else 0}
        on.point={@pointed_at = if value { field.id } else { none }}
      >
        <span>{field.definition.name}</span><small>{field.supply.label}</small>
      </Stop>
    }
  </div>
}

view Stop(row: Int, on.point: Bool, children: view(), ...a) {
  <a
    style.grid-row="{row + 1}"
    on.pointerenter={on.point(true)}
    on.pointerleave={on.point(false)}
    on.focus={on.point(true)}
    on.blur={on.point(false)}
    ...
  >
    children()
  </a>
}

// A row is 10 high, and the gap is 100 wide. The line of a field that's left behind stops short.
fn path_of(wire: Wire, old_rows: Map<Text, Int>, new_rows: Map<Text, Int>) -> Text {
  from = middle_of(old_rows, wire.old_id)
  new_id = wire.new_id else return "M0 {from} H30"
  to = middle_of(new_rows, new_id)
  "M0 {from} C50 {from} 50 {to} 100 {to}"
}

fn middle_of(rows: Map<Text, Int>, id: Str) -> Int {
  (rows.get(id) else panic("a wire's ends are on its map")) * 10 + 5
}
