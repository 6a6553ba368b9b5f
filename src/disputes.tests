import calls { Seen }
import server/scenarios { TestClient }
import ../share/definition { Note }
import ./catalog
import ./helpers { add_text, curator, developer, map_to, mapping_of, status_of }
import ./main { play }
import ./mappings
import ./reviews
import ./worksheet

with scenarios

data Donor { old_id: Text, new_id: Text, mapping_id: Text }

// Donor → Public credit loses nothing, and is sent back with "Private".
fn dispute_donor(dev: TestClient, cora: TestClient) -> Donor {
  (old_id, new_id) = (add_text(dev, :old, "Donor", 40), add_text(dev, :new, "Public credit", 40))
  mapping_id = map_to(dev, old_id, new_id)
  object(cora, old_id, "Private")
  Donor { old_id, new_id, mapping_id }
}

// These three are about an old field's first mapping.
fn object(cora: TestClient, old_id: Str, words: Note) {
  cora.send(Server.reviews.send_back(Seen.of(mapping_of(cora, old_id)), words))
}

fn reply(dev: TestClient, old_id: Str, words: Note) {
  dev.send(Server.reviews.resubmit(Seen.of(mapping_of(dev, old_id)), words))
}

fn unmap(dev: TestClient, old_id: Str) {
  dev.send(Server.mappings.remove(Seen.of(mapping_of(dev, old_id))))
}

fn remove_old(dev: TestClient, id: Str) {
  dev.send(Server.catalog.remove(Seen.of(dev.send(Server.worksheet.old_detail(id)).removal)))
}

test "a reply doesn't settle a field that was sent back" {
  play(() => {
    dev = developer()
    donor = dispute_donor(dev, curator()).old_id
    reply(dev, donor, "No")
    expect status_of(dev, donor) == :awaiting
  })
}

test "nor does proposing its mapping again" {
  play(() => {
    dev = developer()
    donor = dispute_donor(dev, curator())
    unmap(dev, donor.old_id)
    _ = map_to(dev, donor.old_id, donor.new_id)
    expect status_of(dev, donor.old_id) == :awaiting
  })
}

test "a field that was sent back can't just be removed" {
  play(() => {
    dev = developer()
    expect remove_old(dev, dispute_donor(dev, curator()).old_id) fails e and e.kind is :invalid
  })
}
