import server/access_test { Customer }
import server/scenarios { anonymous }
import server/two_worlds
import ./account { signed_in }
import ./helpers { add_text, edit_field, map_to }
import ./main { play }
import ./people { invited }
import ./sample

// Everyone works on one worksheet, so this tests the roles. It finds each export by itself.
test "each role can use only its own routes" with scenarios {
  set_time_limit(5m)
  access_test.run(play, set_up_users, [:shared("/*")])
}

// This plays a scene twice, changing only the secret, and fails if any route then sends an outsider
// something different.
test "only an admin can tell what someone's email address is" with scenarios {
  set_time_limit(5m)
  two_worlds.run(play, worlds => {
    (admin, (bo, _)) = (signed_in("admin"), invited("bo", :developer))
    _ = worlds.secretly_either(
      owner: admin,
      outsiders: [copy bo, anonymous()],
      () => admin.post_call(Server.people.invite("Ann", "ann@example.com", :curator)),
      () => admin.post_call(Server.people.invite("Ann", "amy@example.com", :curator)),
    )

    // The test can't make up a call of this that works, since it's only for an admin.
    for outsider in [bo, anonymous()] { _ = outsider.post_call(Server.sample.load()) }
  })
}

// What a role may use comes after `except`, so that a route that's added later is refused too.
const all_but_signing_in = """
  /_calls/* except /_calls/account/join /_calls/account/sign_in /_calls/reset/* /_calls/session
  /_calls/sign_out
  """

const all_but_reading = """
  {all_but_signing_in} /_calls/account/* /_calls/catalog/list /_calls/mappings/foresee
  /_calls/worksheet/* /_calls/history/* /_calls/queue/* /_calls/sample/is_loaded
  """

const all_but_proposing = """
  {all_but_reading} /_calls/catalog/* /_calls/mappings/* /_calls/reviews/resubmit
  """

const all_but_deciding = """
  {all_but_reading} /_calls/reviews/accept /_calls/reviews/withdraw /_calls/reviews/send_back
  /_calls/reviews/reconsider
  """

// This is called for each of two teams, on one server.
fn set_up_users(name: Str) -> Customer {
  (developer, _) = invited("developer-{name}", :developer)
  (curator, _) = invited("curator-{name}", :curator)
  (reader, _) = invited("reader-{name}", :reader)
  (leaver, leaver_id) = invited("left-{name}", :curator)
  (old_id, new_id) = (add_text(developer, :old, name, 120), add_text(developer, :new, name, 80))
  _ = map_to(developer, old_id, new_id)
  edit_field(developer, :new, new_id, field => { field.length = 60 })
  admin = signed_in("admin")
  admin.send(Server.people.set_disabled(leaver_id, true))

  Customer {
    people: [copy developer, copy curator, copy reader],
    staff: [copy admin],
    staff_only: ["/_calls/people/*"],
    refused: [
      (copy leaver, "/worksheet.csv"),
      (leaver, all_but_signing_in),
      (reader, all_but_reading),
      (curator, all_but_deciding),
      (developer, all_but_proposing),
      (admin, "{all_but_proposing} /_calls/people/* /_calls/sample/*"),
    ],
  }
}
