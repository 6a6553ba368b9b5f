#!/usr/bin/env python3
"""Runs the built server on a catalog that's larger than a museum's is likely to be.

It has 1,000 old fields, of which 150 go into one new field for notes.
"""
import http.cookiejar
import json
import os
import re
import subprocess
import tempfile
import time
import urllib.request
import uuid

URL = os.environ["URL"]
PASSWORD = "a-long-password"
OLD_FIELDS, LUMPED = 1000, 150


class Person:
    def __init__(self):
        cookies = urllib.request.HTTPCookieProcessor(http.cookiejar.CookieJar())
        self.opener = urllib.request.build_opener(cookies)

    def call(self, export, **arguments):
        headers = {"Content-Type": "application/json", "Idempotency-Key": str(uuid.uuid4())}
        body = json.dumps(arguments).encode()
        with self.opener.open(urllib.request.Request(f"{URL}/_calls/{export}", body, headers)) as reply:
            return json.loads(reply.read() or "null")

    def timed(self, export, **arguments):
        start = time.monotonic()
        result = self.call(export, **arguments)
        print(f"{export}: {time.monotonic() - start:.2f} s, {len(json.dumps(result)) // 1000} KB")
        return result


def wait_for(what, attempt):
    for _ in range(300):
        try:
            if found := attempt():
                return found
        except OSError:
            pass
        time.sleep(0.1)
    raise SystemExit(f"gave up waiting for {what}")


def signed_in(email):
    person = Person()
    person.call("account/sign_in", email=email, password=PASSWORD)
    return person


def invite_curator(admin, log_path):
    admin.call("people/invite", name="Cora", email="cora@example.com", role="curator")
    link = wait_for("the invitation", lambda: re.search(r"/reset#([\w.-]+)", open(log_path).read()))
    Person().call("reset/set_password", code=link[1], password=PASSWORD)
    return signed_in("cora@example.com")


def list_fields(admin, side, count):
    definitions = [{"name": f"{side} field {n}", "length": 80, "example": "An example"} for n in range(count)]
    admin.timed("catalog/add_many", side=side, definitions=definitions)
    return [field["id"] for field in admin.call("catalog/list", side=side)]


def work_through(admin, curator):
    old_ids = list_fields(admin, "old", OLD_FIELDS)
    notes, *homes = list_fields(admin, "new", OLD_FIELDS - LUMPED + 1)
    for old_id, new_id in zip(old_ids, [notes] * LUMPED + homes):
        admin.call("mappings/propose", old_id=old_id, proposal={"new_id": new_id})

    for old_id in old_ids[:LUMPED]:
        for position in range(2):
            mapping = curator.call("worksheet/old_detail", id=old_id)["mappings"][0]
            curator.call("reviews/accept", seen=mapping, loss=mapping["findings"][position]["loss"], words="")

    assert curator.timed("queue/counts") == {"awaiting": 0, "sent_back": 0, "accepted": LUMPED}
    assert len(curator.timed("worksheet/old_fields")) == OLD_FIELDS
    assert len(curator.timed("worksheet/field_map")["wires"]) == OLD_FIELDS
    assert len(curator.timed("worksheet/new_detail", id=notes)["mappings"]) == LUMPED

    # One more source changes what every lumped field loses.
    admin.timed("mappings/propose", old_id=old_ids[-1], proposal={"new_id": notes})
    assert curator.call("queue/counts") == {"awaiting": LUMPED + 1, "sent_back": 0, "accepted": 0}


def dispute(admin, curator):
    """Every field that loses nothing is sent back with the longest reason, answered and approved."""
    old_ids = [field["id"] for field in admin.call("worksheet/old_fields") if field["status"] == "lossless"]
    waiting = curator.call("queue/counts")["awaiting"]

    def decide(person, export, words):
        for old_id in old_ids:
            person.call(export, seen=person.call("worksheet/old_detail", id=old_id)["mappings"][0], words=words)

    decide(curator, "reviews/send_back", "p" * 2000)
    decide(admin, "reviews/resubmit", "n" * 2000)
    assert curator.timed("queue/counts")["awaiting"] == waiting + OLD_FIELDS - LUMPED - 1
    decide(curator, "reviews/approve", "")
    assert curator.timed("queue/counts")["awaiting"] == waiting


def main():
    with tempfile.TemporaryDirectory() as folder:
        log_path = f"{folder}/log"
        settings = {
            "DATA": f"{folder}/data",
            "SMTP": "log",
            "ADMIN_EMAIL": "admin@example.com",
            "ADMIN_PASSWORD": PASSWORD,
        }
        with open(log_path, "w") as log:
            server = subprocess.Popen([os.environ["PROGRAM"]], env=os.environ | settings, stdout=log, stderr=log)
        try:
            wait_for("the server", lambda: urllib.request.urlopen(f"{URL}/healthz"))
            admin = signed_in("admin@example.com")
            curator = invite_curator(admin, log_path)
            work_through(admin, curator)
            dispute(admin, curator)
        finally:
            server.terminate()
            server.wait()


main()
