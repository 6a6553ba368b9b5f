import calls { Edit, Seen }
import server/access_test { Customer }
import server/scenarios { Reply, TestClient, anonymous, checkpoint }
import server/two_worlds
import ./account { mailed_code, signed_in }
import ./batches
import ./crosswalks
import ./helpers {
  add_terms, add_text, approve, edit_field, map_to, mapping_of, paste_pairs, reconsider, resubmit,
  send_back, set_list,
}
import ./lists { Pasted }
import ./main { play }
import ./people { invited }
import ./reset
import ./reviews
import ./sample
import ./worksheet

// Everyone works on one worksheet, so this tests the roles. It finds each export by itself.
test "each role can use only its own routes" with scenarios {
  set_time_limit(5m)
  access_test.run(play, set_up_users, [:shared("/*")])
}

// This plays a scene twice, changing only the secret, and fails if any route then sends an outsider
// something different.
test "only an admin can tell what someone's email address is" with scenarios {
  set_time_limit(5m)
  two_worlds.run(play, worlds => {
    (admin, (bo, _)) = (signed_in("admin"), invited("bo", :developer))
    _ = worlds.secretly_either(
      owner: admin,
      outsiders: [copy bo, anonymous()],
      () => admin.post_call(Server.people.invite("Ann", "ann@example.com", :curator)),
      () => admin.post_call(Server.people.invite("Ann", "amy@example.com", :curator)),
    )

    // The test can't make up a call of this that works, since it's only for an admin.
    for outsider in [bo, anonymous()] { _ = outsider.post_call(Server.sample.load()) }
  })
}

fn join_as_ann(admin: TestClient, mailbox: Str) -> TestClient {
  since = checkpoint()
  admin.send(Server.people.invite("Ann", "{mailbox}@example.com", :developer))
  anonymous().send(Server.reset.set_password(mailed_code(mailbox, since), "a-password"))
  signed_in(mailbox)
}

// Ann joins with this address, and leaves her mark wherever a developer or a curator can.
fn work_as_ann(admin: TestClient, mailbox: Str, old_id: Str, new_id: Str) -> Reply {
  ann = join_as_ann(admin, mailbox)
  _ = map_to(ann, old_id, new_id)
  edit_field(ann, :new, new_id, field => { field.length = 90 })

  everyone = admin.send(Server.people.list())
  ann_id = (everyone.first_where(it => it.name == "Ann") else never).id
  admin.send(Server.people.set_role(ann_id, :curator))
  send_back(ann, old_id)
  resubmit(admin, old_id)
  ann.post_call(Server.reviews.accept(Seen.of(mapping_of(ann, old_id)), :squeezed, "Rare"))
}

// Left to itself, the test would have an outsider sign in with Ann's own password, which it has
// seen in the scene. So the scene tries a wrong one.
test "what someone proposes and decides doesn't give away their address" with scenarios {
  set_time_limit(5m)
  two_worlds.run(play, except: ["POST /_calls/account/sign_in"], worlds => {
    (admin, (cy, _)) = (signed_in("admin"), invited("cy", :curator))
    old_id = add_text(admin, :old, "Makers", 120, is_repeating: true)
    new_id = add_text(admin, :new, "Artist", 80)
    _ = worlds.secretly_either(
      owner: admin,
      outsiders: [copy cy],
      () => work_as_ann(admin, "ann", old_id, new_id),
      () => work_as_ann(admin, "amy", old_id, new_id),
    )

    seen = Seen.of(mapping_of(cy, old_id))
    expect cy.post_call(Server.reviews.accept(seen, :squeezed, ""))
      .contains("already been accepted")
    _ = cy.post_call(Server.account.sign_in("ann@example.com", "a-wrong-password"))

    // The test can't make up calls of these that work.
    batch = cy.send(Server.worksheet.new_detail(new_id)).batch
    expect cy.send(Server.batches.accept(Seen.of(batch), "")) == 1
    shelf = add_text(admin, :old, "Shelf", 10)
    _ = map_to(admin, shelf, add_text(admin, :new, "Bay", 10))
    send_back(cy, shelf)
    reconsider(cy, shelf)
    send_back(cy, shelf)
    resubmit(admin, shelf)
    approve(cy, shelf)
    cy.send(Server.reviews.withdraw_approval(Seen.of(mapping_of(cy, shelf))))
    _ = cy.post_call(Server.sample.load())
  })
}

// Saves a list, pastes a pair and chooses one, each of which changes something.
fn pair_terms(dev: TestClient, old_id: Str, new_id: Str, home: Str) -> Reply {
  set_list(dev, :new, new_id, "wool\n{home}")
  paste_pairs(dev, old_id, "wool\t{home}")
  reply =
    dev.post_call(Server.crosswalks.choose(Seen.of(mapping_of(dev, old_id)), "silk", :paired(home)))
  expect reply.status() == 200
  reply
}

// The outsider is a developer here, since a curator would be refused before anything was read.
test "saving lists and pairs after someone else doesn't give away their address" with scenarios {
  set_time_limit(5m)
  two_worlds.run(play, except: ["POST /_calls/account/sign_in"], worlds => {
    (admin, (bo, _)) = (signed_in("admin"), invited("bo", :developer))
    old_id = add_terms(admin, :old, "Warp", 40, "wool\nsilk")
    new_id = add_terms(admin, :new, "Fiber", 40, "wool")
    _ = map_to(admin, old_id, new_id)
    (early, earlier_list) = (Seen.of(mapping_of(bo, old_id)), Pasted { terms: "wool" })
    _ = worlds.secretly_either(
      owner: admin,
      outsiders: [copy bo],
      () => pair_terms(join_as_ann(admin, "ann"), old_id, new_id, "flax"),
      () => pair_terms(join_as_ann(admin, "amy"), old_id, new_id, "flax"),
    )

    // Each is first refused because of Ann's changes, and then saved over them.
    for reply in [
      bo.post_call(Server.lists.save(:new, new_id, Edit.of(earlier_list, Pasted {
        terms: "jute",
      }))),
      bo.post_call(Server.crosswalks.paste(early, "silk\twool")),
      bo.post_call(Server.crosswalks.choose(early, "silk", :left_behind)),
    ] {
      expect reply.contains("changed_elsewhere")
    }

    _ = pair_terms(bo, old_id, new_id, "hemp")

    // The test can't make up calls of these that work either.
    send_back(invited("cy", :curator).0, old_id)
    resubmit(bo, old_id)
    _ = bo.post_call(Server.sample.load())
  })
}

// What a role may use comes after `except`, so that a route that's added later is refused too.
const all_but_signing_in = """
  /_calls/* except /_calls/account/join /_calls/account/sign_in /_calls/reset/* /_calls/session
  /_calls/sign_out
  """

const all_but_reading = """
  {all_but_signing_in} /_calls/account/* /_calls/catalog/list /_calls/mappings/foresee
  /_calls/worksheet/* /_calls/history/* /_calls/queue/* /_calls/sample/is_loaded
  /_calls/lists/owner /_calls/lists/page /_calls/lists/whole /_calls/lists/suggest
  /_calls/crosswalks/mapping /_calls/crosswalks/page /_calls/stakes/* /_calls/sample/at_stake
  """

const all_but_proposing = """
  {all_but_reading} /_calls/catalog/* /_calls/mappings/* /_calls/reviews/resubmit
  /_calls/lists/save /_calls/crosswalks/paste /_calls/crosswalks/choose
  """

const all_but_deciding = """
  {all_but_reading} /_calls/reviews/accept /_calls/reviews/withdraw /_calls/reviews/send_back
  /_calls/reviews/reconsider /_calls/reviews/approve /_calls/reviews/withdraw_approval
  /_calls/batches/accept
  """

// This is called for each of two teams, on one server.
fn set_up_users(name: Str) -> Customer {
  (developer, _) = invited("developer-{name}", :developer)
  (curator, _) = invited("curator-{name}", :curator)
  (reader, _) = invited("reader-{name}", :reader)
  (leaver, leaver_id) = invited("left-{name}", :curator)
  (old_id, new_id) = (add_text(developer, :old, name, 120), add_text(developer, :new, name, 80))
  _ = map_to(developer, old_id, new_id)
  edit_field(developer, :new, new_id, field => { field.length = 60 })
  admin = signed_in("admin")
  admin.send(Server.people.set_disabled(leaver_id, true))

  Customer {
    people: [copy developer, copy curator, copy reader],
    staff: [copy admin],
    staff_only: ["/_calls/people/*"],
    refused: [
      (copy leaver, "/worksheet.csv /crosswalks.csv"),
      (leaver, all_but_signing_in),
      (reader, all_but_reading),
      (curator, all_but_deciding),
      (developer, all_but_proposing),
      (admin, "{all_but_proposing} /_calls/people/* /_calls/sample/*"),
    ],
  }
}
