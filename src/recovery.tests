import server/rules
import server/saved_state
import server/scenarios { kill, start }
import ../share/deed { Deed }
import ../share/definition { Definition }
import ./account { signed_in }
import ./disputes
import ./helpers { add_text, map_to, mapping_of, status_of }
import ./main
import ./state { Event, Field, Mapping, Remark, database }

// What could be done to one of Donor's two mappings. `remove` also proposes it again.
type Step = send_back | reply | reconsider | remove | move

// Saves these steps as the app did before there were disputes. It also returns every objection that
// stands.
fn as_before_disputes(steps: [(Bool, Step)]) -> (State, List<Objection>) {
  var db = State {}, standing = List<Objection>()
  db.fields.insert("donor", Field { side: :old, definition: Definition { name: "Donor" } })
  for id in ["true", "false"] {
    db.mappings.insert(id, Mapping {
      old_id: "donor",
      new_id: Text(id),
      note: "",
      author_id: "dev",
    })
  }

  for at, (which, step) in steps {
    id = "{which}"
    remark = Remark { author_id: "", at: Moment.epoch() + 1s * at, words: "" }
    open = standing.find_where(it => it.reply is none and db.objections.get(id) == it)
    deed: Deed = match (step, open) {
      (:send_back, none) => {
        standing.push(Objection { reason: remark })
        db.objections.put(id, Objection { reason: remark })
        :sent_back
      }
      (:reply, some(position)) => {
        standing[position].reply = remark
        db.objections.put(id, standing[position])
        :resubmitted
      }
      (:reconsider, some(position)) => {
        _ = standing.remove(position)
        db.objections.remove(id)
        :reconsidered
      }
      (:remove, _) => {
        db.objections.remove(id)
        :removed
      }
      (:move, _) => {
        db.mappings.put(id, Mapping { ..db.mapping(id), new_id: "home {at}" })
        :revised
      }
      else => continue
    }

    field_ids: List<Text> = ["donor", db.mapping(id).new_id else never]
    db.events.insert(at.zero_pad(3), Event { deed, subject: "", detail: "", field_ids, remark })
  }

  (db, standing)
}

test "whatever was saved before disputes, a field is disputed just if a sending back stands" (
  steps: [(Bool, Step); 12],
) {
  (saved, standing) = as_before_disputes(steps)
  var db = copy saved
  restore_objections(edit db)
  expect disputes.is_disputed(db, "donor") == (standing.size > 0)

  // Only one that was forgotten is past reconsidering.
  expect db.past_objections.has("donor") == (standing.size > saved.objections.size())
}

test "the latest restored objection has its own reply, if its mapping stayed in one place" (
  steps: [(Bool, Step); 12],
) {
  (saved, standing) = as_before_disputes(steps.filter(it => it.1 is not :move))
  var db = copy saved
  restore_objections(edit db)
  expect disputes.latest(db, "donor") == standing.last()
}

// Gives each old field an entry for an objection to a removed mapping. Before there were disputes,
// that's all that was kept of one.
fn add_old_history() {
  with saved_state.Store = database.open(state.store_options) {
    database.change(rules.no_caller(), (db, tx) => {
      for id in db.field_ids(:old) {
        event = Event {
          deed: :sent_back,
          subject: "",
          detail: "",
          field_ids: [id],
          remark: Remark(tx, "Private"),
        }

        db.events.insert(tx.new_id(), event)
      }
    })

    database.close()
  }
}

fn start_on_old_history() -> u8 {
  add_old_history() catch e { panic("{e}") }
  main.main()
}

test "a field that was overruled before there were disputes needs a curator after the upgrade"
    with scenarios {
  settings: [Str] = ["ADMIN_EMAIL=admin@example.com", "ADMIN_PASSWORD=a-password"]
  scenarios.run(start_on_old_history, settings: settings, () => {
    admin = signed_in("admin")
    donor = add_text(admin, :old, "Donor", 40)
    _ = map_to(admin, donor, add_text(admin, :new, "Public credit", 40))
    expect status_of(admin, donor) is :lossless
    kill()
    start([])
    expect status_of(admin, donor) is :awaiting
    expect mapping_of(admin, donor).dispute?.reason.words == "Private"
  })
}
