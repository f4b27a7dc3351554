#!/usr/bin/env python3
"""Takes a full class of 300 through the built server, and checks the teams that it publishes."""
import json
import os
import random
import re
import subprocess
import time
import urllib.error
import urllib.request
import uuid

STUDENTS = 300
PASSWORD = "a-password"


class Client:
    def __init__(self):
        self.cookies = {}

    def call(self, export, **arguments):
        headers = {
            "Content-Type": "application/json",
            "Idempotency-Key": str(uuid.uuid4()),
            "Cookie": "; ".join(self.cookies.values()),
        }
        address = f"{os.environ['URL'].rstrip('/')}/_calls/{export}"
        request = urllib.request.Request(address, json.dumps(arguments).encode(), headers)
        try:
            reply = urllib.request.urlopen(request, timeout=60)
        except urllib.error.HTTPError as refusal:
            raise AssertionError(f"{export}: {refusal.read().decode()}") from None
        for cookie in reply.headers.get_all("Set-Cookie", []):
            self.cookies[cookie.split("=")[0]] = cookie.split(";")[0]
        return json.loads(reply.read() or "null")


def wait_for_log(pattern):
    for _ in range(1200):
        with open("server.log") as log:
            if found := re.search(pattern, log.read(), re.DOTALL):
                return found
        time.sleep(0.05)
    raise AssertionError(f"the server never logged {pattern}")


def enroll(name, class_code):
    student = Client()
    account = {"name": name, "email": f"{name}@example.com", "password": PASSWORD}
    student.call("account/join", **account, code=None)
    mailed = wait_for_log(rf"{name}@example\.com.*?\b(\w{{4}}-\w{{4}}-\w{{4}})\s")[1]
    student.call("account/join", **account, code=mailed)
    student.call("enrollment/join", code=class_code, name=name)
    return student


def answer(student, class_id, rng):
    sheet = student.call("answers/mine", id=class_id)
    named = [classmate["id"] for classmate in rng.sample(sheet["classmates"], 10)]
    given = {"hours": rng.sample(range(98), 50), "picks": named[:5], "avoid": named[5:]}
    student.call("answers/save", id=class_id, change={"was": sheet["answers"], "now": given})
    return given


def check(teams, answers):
    assert sorted(seat["name"] for team in teams for seat in team["seats"]) == sorted(answers)
    for team in teams:
        given = [answers[seat["name"]] for seat in team["seats"]]
        shared = set.intersection(*(set(each["hours"]) for each in given))
        assert 4 <= len(given) <= 6
        assert shared and team["hours"] == sorted(shared)
        assert not any(seat["id"] in each["avoid"] for seat in team["seats"] for each in given)


def run_class():
    admin = Client()
    admin.call("account/sign_in", email="admin@example.com", password=PASSWORD)
    settings = {"title": "Large", "sizes": {"smallest": 4, "largest": 6}}
    class_id = admin.call("classes/start", settings=settings)
    code = admin.call("roster/get", id=class_id)["code"]

    names = [f"student{number}" for number in range(STUDENTS)]
    students = [enroll(name, code) for name in names]
    rng = random.Random(1)
    answers = {name: answer(student, class_id, rng) for name, student in zip(names, students)}

    started = time.monotonic()
    admin.call("drafts/build", id=class_id)
    lineup = admin.call("board/get", id=class_id)["lineup"]
    print(f"The draft took {time.monotonic() - started:.1f} s: {lineup['tally']}")
    admin.call("publishing/publish", id=class_id, seen=lineup)
    check(lineup["teams"], answers)


def main():
    settings = {"ADMIN_EMAIL": "admin@example.com", "ADMIN_PASSWORD": PASSWORD, "SMTP": "log"}
    with open("server.log", "w") as log:
        server = subprocess.Popen(
            [os.environ["PROGRAM"]], env=os.environ | settings, stdout=log, stderr=log
        )
    try:
        wait_for_log("listening")
        run_class()
    finally:
        server.terminate()
        server.wait()


main()
