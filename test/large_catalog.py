#!/usr/bin/env python3
"""Runs the built server on a catalog that's larger than a museum's is likely to be.

It has 1,000 old fields, of which 150 go into one new field for notes. Then it gets lists of
20,000 terms, first of about 20 characters, and then of the most bytes that a term can take. Last, a
curator accepts the 200 losses of 100 fields in one go.
"""
import contextlib
import http.cookiejar
import json
import os
import re
import subprocess
import tempfile
import time
import urllib.request
import uuid

URL = os.environ["URL"]
PASSWORD = "a-long-password"
OLD_FIELDS, LUMPED = 1000, 150


class Person:
    def __init__(self):
        cookies = urllib.request.HTTPCookieProcessor(http.cookiejar.CookieJar())
        self.opener = urllib.request.build_opener(cookies)

    def call(self, export, **arguments):
        headers = {"Content-Type": "application/json", "Idempotency-Key": str(uuid.uuid4())}
        body = json.dumps(arguments, ensure_ascii=False).encode()
        with self.opener.open(urllib.request.Request(f"{URL}/_calls/{export}", body, headers)) as reply:
            return json.loads(reply.read() or "null")

    def timed(self, export, **arguments):
        start = time.monotonic()
        result = self.call(export, **arguments)
        print(f"{export}: {time.monotonic() - start:.2f} s, {len(json.dumps(result)) // 1000} KB")
        return result


def wait_for(what, attempt):
    for _ in range(300):
        try:
            if found := attempt():
                return found
        except OSError:
            pass
        time.sleep(0.1)
    raise SystemExit(f"gave up waiting for {what}")


def signed_in(email):
    person = Person()
    person.call("account/sign_in", email=email, password=PASSWORD)
    return person


def invite_curator(admin, log_path):
    admin.call("people/invite", name="Cora", email="cora@example.com", role="curator")
    link = wait_for("the invitation", lambda: re.search(r"/reset#([\w.-]+)", open(log_path).read()))
    Person().call("reset/set_password", code=link[1], password=PASSWORD)
    return signed_in("cora@example.com")


def list_fields(admin, side, count):
    definitions = [{"name": f"{side} field {n}", "length": 80, "example": "An example"} for n in range(count)]
    admin.timed("catalog/add_many", side=side, definitions=definitions)
    return [field["id"] for field in admin.call("catalog/list", side=side)]


def work_through(admin, curator):
    old_ids = list_fields(admin, "old", OLD_FIELDS)
    notes, *homes = list_fields(admin, "new", OLD_FIELDS - LUMPED + 1)
    for old_id, new_id in zip(old_ids, [notes] * LUMPED + homes):
        admin.call("mappings/propose", old_id=old_id, proposal={"new_id": new_id})

    for old_id in old_ids[:LUMPED]:
        for position in range(2):
            mapping = curator.call("worksheet/old_detail", id=old_id)["mappings"][0]
            curator.call("reviews/accept", seen=mapping, loss=mapping["findings"][position]["loss"], words="")

    assert curator.timed("queue/counts") == {"awaiting": 0, "sent_back": 0, "accepted": LUMPED}
    assert len(curator.timed("worksheet/old_fields")) == OLD_FIELDS
    assert len(curator.timed("worksheet/field_map")["wires"]) == OLD_FIELDS
    assert len(curator.timed("worksheet/new_detail", id=notes)["mappings"]) == LUMPED

    # One more source changes what every lumped field loses.
    stake = admin.timed("stakes/of_others", old_ids=old_ids[-1:], new_ids=[notes, *homes])
    assert stake == {"acceptances": 2 * LUMPED, "approvals": 0}
    admin.timed("mappings/propose", old_id=old_ids[-1], proposal={"new_id": notes})
    assert curator.call("queue/counts") == {"awaiting": LUMPED + 1, "sent_back": 0, "accepted": 0}


def dispute(admin, curator):
    """Every field that loses nothing is sent back with the longest reason, answered and approved."""
    old_ids = [field["id"] for field in admin.call("worksheet/old_fields") if field["status"] == "lossless"]
    waiting = curator.call("queue/counts")["awaiting"]

    def decide(person, export, words):
        for old_id in old_ids:
            person.call(export, seen=person.call("worksheet/old_detail", id=old_id)["mappings"][0], words=words)

    decide(curator, "reviews/send_back", "p" * 2000)
    decide(admin, "reviews/resubmit", "n" * 2000)
    assert curator.timed("queue/counts")["awaiting"] == waiting + OLD_FIELDS - LUMPED - 1
    decide(curator, "reviews/approve", "")
    assert curator.timed("queue/counts")["awaiting"] == waiting


def cross(admin, curator, name, padding):
    """Two full lists have 15,000 terms in common, and the other 5,000 are then paired."""
    terms = [f"{n:05}{padding}" for n in range(25000)]
    lists, ids = {"old": terms[:20000], "new": terms[5000:]}, {}
    for side, listed in lists.items():
        ids[side] = admin.call("catalog/add", side=side, definition={"name": name, "kind": "term", "length": 120})
        saved = {"terms": ""}
        for pasted in listed[1:], listed:
            change = {"was": saved, "now": {"terms": "\n".join(pasted)}}
            saved = admin.timed("lists/save", side=side, id=ids[side], change=change)

    id = admin.timed("mappings/propose", old_id=ids["old"], proposal={"new_id": ids["new"]})
    mapping = check_one_loss(curator, id, "terms_lost")
    found = curator.timed("crosswalks/page", id=id, query={"search": terms[4321], "filter": "outcome:lost"})
    assert [row["from"] for row in found["rows"]] == [terms[4321]]
    assert curator.timed("lists/page", side="new", id=ids["new"], query={"search": terms[-1]})["total"] == 1
    assert admin.timed("lists/suggest", new_id=ids["new"], typed=terms[-1]) == [terms[-1]]
    curator.timed("reviews/accept", seen=mapping, loss=mapping["findings"][0]["loss"], words="")

    mapping = admin.call("crosswalks/mapping", id=id)
    assert mapping["status"] == "accepted"
    homes = terms[20000:] + terms[5000:20000]
    admin.timed("crosswalks/paste", seen=mapping, columns="\n".join(map("\t".join, zip(terms, homes))))
    return id


def check_one_loss(person, id, name):
    mapping = person.timed("crosswalks/mapping", id=id)
    [finding] = mapping["findings"]
    loss = json.dumps(finding["loss"])
    assert name in loss and '"count": 5000,' in loss, loss
    return mapping


def check_crosswalks(person, ids):
    for id in ids:
        assert check_one_loss(person, id, "terms_renamed")["pair_count"] == 5000
    person.timed("worksheet/field_map")
    with person.opener.open(f"{URL}/crosswalks.csv") as reply:
        assert reply.read().count(b"\n") == 1 + 20000 * len(ids)


def accept_in_one_go(admin, curator):
    """The names are at their longest, and their letters and the examples' take four bytes each."""
    id = admin.call("catalog/add", side="new", definition={"name": "Notes", "length": 4000})
    for n in range(100):
        definition = {"name": f"{n:02}" + "𐐀" * 118, "length": 500, "example": "𐐀" * 300}
        old_id = admin.call("catalog/add", side="old", definition=definition)
        admin.call("mappings/propose", old_id=old_id, proposal={"new_id": id})

    batch = curator.timed("worksheet/new_detail", id=id)["batch"]
    assert curator.timed("batches/accept", seen=batch, words="𐐀" * 2000) == 200
    return id


def check_accepted(person, id):
    mappings = person.timed("worksheet/new_detail", id=id)["mappings"]
    assert [mapping["status"] for mapping in mappings] == ["accepted"] * 100


@contextlib.contextmanager
def serving(folder):
    settings = {
        "DATA": f"{folder}/data",
        "SMTP": "log",
        "ADMIN_EMAIL": "admin@example.com",
        "ADMIN_PASSWORD": PASSWORD,
    }
    with open(f"{folder}/log", "w") as log:
        server = subprocess.Popen([os.environ["PROGRAM"]], env=os.environ | settings, stdout=log, stderr=log)
    try:
        wait_for("the server", lambda: urllib.request.urlopen(f"{URL}/healthz"))
        yield signed_in("admin@example.com")
    finally:
        server.terminate()
        server.wait()


def main():
    with tempfile.TemporaryDirectory() as folder:
        with serving(folder) as admin:
            curator = invite_curator(admin, f"{folder}/log")
            work_through(admin, curator)
            dispute(admin, curator)
            ids = [cross(admin, curator, "Usual", " objet façonné"), cross(admin, curator, "Longest", "𐐀" * 115)]
            check_crosswalks(curator, ids)
            notes = accept_in_one_go(admin, curator)

        with serving(folder) as admin:
            check_crosswalks(admin, ids)
            check_accepted(admin, notes)


main()
