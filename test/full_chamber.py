#!/usr/bin/env python3
"""Runs a large sitting on the built server. Sixty senators make the longest speech that's allowed,
every speech is challenged at once, and every ruling is appealed to a vote. Then every senator moves
to close debate, the last of them succeeds, and the motion is decided. Last, everyone's name is
corrected to the longest that's allowed, and another debate is adjourned with those names."""
import http.client
import json
import os
import re
import subprocess
import time
from concurrent.futures import ThreadPoolExecutor
from pathlib import Path

SPEAKERS = 60
PASSWORD = "a-long-password"
SPEECH, REASON, NAME = "🚌" * 4_000, "🚌" * 600, "🚌" * 100
LOG = Path("server.log")


class Client:
    cookie = ""

    def call(self, export, status=200, **arguments):
        connection = http.client.HTTPConnection("127.0.0.1", int(os.environ["PORT"]), timeout=60)
        headers = {"content-type": "application/json", "origin": os.environ["URL"], "cookie": self.cookie}
        connection.request("POST", f"/_calls/{export}", json.dumps(arguments), headers)
        reply = connection.getresponse()
        body = reply.read()
        connection.close()
        assert reply.status == status, (export, reply.status, body)
        self.cookie = reply.getheader("set-cookie", self.cookie).split(";")[0]
        return json.loads(body)


def wait_for_log(pattern, count=1):
    for _ in range(3_000):
        found = re.findall(pattern, LOG.read_text())
        if len(found) >= count:
            return found[count - 1]
        time.sleep(0.01)
    raise TimeoutError(f"the server never logged {pattern}")


def signed_in(email):
    client = Client()
    client.call("account/sign_in", email=email, password=PASSWORD)
    return client


def seat(admin, number, role):
    email = f"person{number}@example.com"
    admin.call("people/invite", name=f"Person {number}", email=email, role=role)
    Client().call("reset/set_password", code=wait_for_log(r"/reset#([\w-]+)", number), password=PASSWORD)
    return signed_in(email)


def hold_sitting():
    chair = signed_in("admin@example.com")
    senators = [seat(chair, number, "senator") for number in range(1, SPEAKERS + 3)]
    observer = seat(chair, len(senators) + 1, "observer")
    debate = chair.call("agenda/open", motion="Fund the night bus", background="", pace="week")
    for senator in senators:
        senator.call("floor/join_list", id=debate)
    for senator in senators[:SPEAKERS]:
        senator.call("floor/speak", id=debate, words=SPEECH)
    for speech in observer.call("record/speeches", id=debate):
        assert speech["words"] == SPEECH
        senators[0].call("floor/raise_point", id=debate, speaker=speech["speaker_id"], ground="decorum", reason=REASON)
    assert len(chair.call("overview/of_debate", id=debate)["pile"]) == SPEAKERS

    half = senators[: len(senators) // 2]
    with ThreadPoolExecutor(8) as pool:
        for point in range(SPEAKERS, 0, -1):
            chair.call("floor/rule", id=debate, point=point, verdict="sustained", reason=REASON)
            senators[1].call("floor/appeal", id=debate, point=point, reason=REASON)
            list(pool.map(lambda voter: voter.call("floor/vote", id=debate, point=point, ballot="uphold"), half))

        def divide(number, stance, voters):
            list(pool.map(lambda voter: voter.call("floor/vote_in_division", id=debate, number=number, stance=stance), voters))

        # Of 62 senators, 21 are just enough to defeat a closure, and 42 to carry it.
        for number, mover in enumerate(senators[:-1], 1):
            mover.call("floor/move_closure", id=debate)
            divide(number, "against", senators[:21])
        senators[-1].call("floor/move_closure", id=debate)
        divide(62, "in_favor", senators[:42])
        divide(63, "in_favor", senators[:31])
        divide(63, "against", senators[31:61])
        divide(63, "abstain", senators[61:])

    started = time.monotonic()
    overview = observer.call("overview/of_debate", id=debate)
    speeches = observer.call("record/speeches", id=debate)
    print(f"Reading the whole debate took {time.monotonic() - started:.3f} s.")
    assert overview["pile"] == []
    assert [len(division["roll"]) for division in overview["finished_divisions"]] == [62] * 63
    assert overview["decision"] == {"question": "motion", "in_favor": 31, "against": 30, "abstaining": 1, "missing": 0}
    assert [senator["name"] for senator in overview["speaking_list"]] == ["Person 61", "Person 62"]
    assert [(speech["is_struck"], speech.get("words")) for speech in speeches] == [(True, None)] * SPEAKERS
    assert REASON not in str([overview, speeches])
    assert str(chair.call("record/speeches", id=debate)).count(REASON) >= 3 * SPEAKERS
    correct_names(chair, debate)
    adjourn_with_names(chair, senators)


def correct_names(admin, debate):
    minutes = admin.call("minutes/of_debate", id=debate)
    for person in admin.call("people/list"):
        # The server refuses these itself, whatever a form lets through.
        for name, status in [("", 400), ("   ", 400), (NAME + "!", 400), (NAME[1:] + "\u202e", 400), (NAME, 200)]:
            admin.call("people/correct_name", status, id=person["id"], change={"was": person["name"], "now": name})

    started = time.monotonic()
    overview = admin.call("overview/of_debate", id=debate)
    speeches = admin.call("record/speeches", id=debate)
    print(f"With the longest names, it took {time.monotonic() - started:.3f} s.")
    assert [voter["name"] for division in overview["finished_divisions"] for voter in division["roll"]] == [NAME] * 62 * 63
    assert "Person" not in str([overview, speeches])
    assert admin.call("minutes/of_debate", id=debate) == minutes


def adjourn_with_names(admin, senators):
    debate = admin.call("agenda/open", motion="Tea", background="", pace="week")
    for senator in senators:
        senator.call("floor/join_list", id=debate)
    listed = admin.call("overview/of_debate", id=debate)["speaking_list"]
    admin.call("floor/adjourn", id=debate, unheard=[senator["id"] for senator in listed])
    for person in admin.call("people/list"):
        admin.call("people/correct_name", id=person["id"], change={"was": NAME, "now": "Renamed"})

    assert admin.call("overview/of_debate", id=debate)["speaking_list"] == listed
    assert [senator["name"] for senator in listed] == [NAME] * len(senators)
    assert [summary["chair"] for summary in admin.call("agenda/adjourned")] == [NAME]


settings = {"ADMIN_EMAIL": "admin@example.com", "ADMIN_PASSWORD": PASSWORD, "SMTP": "log"}
with LOG.open("w") as log:
    server = subprocess.Popen([os.environ["PROGRAM"]], env=os.environ | settings, stdout=log, stderr=log)
    try:
        wait_for_log("listening")
        hold_sitting()
    finally:
        server.terminate()
        server.wait()
