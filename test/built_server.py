"""What the scripts here share: starting the built server, and calling it as the page does."""
import json
import os
import re
import subprocess
import time
import urllib.error
import urllib.request
import uuid

PASSWORD = "a-password"


class Client:
    def __init__(self):
        self.cookies = {}

    def call(self, export, **arguments):
        headers = {
            "Content-Type": "application/json",
            "Idempotency-Key": str(uuid.uuid4()),
            "Cookie": "; ".join(self.cookies.values()),
        }
        address = f"{os.environ['URL'].rstrip('/')}/_calls/{export}"
        request = urllib.request.Request(address, json.dumps(arguments).encode(), headers)
        try:
            reply = urllib.request.urlopen(request, timeout=60)
        except urllib.error.HTTPError as refusal:
            raise AssertionError(f"{export}: {refusal.read().decode()}") from None
        for cookie in reply.headers.get_all("Set-Cookie", []):
            self.cookies[cookie.split("=")[0]] = cookie.split(";")[0]
        return json.loads(reply.read() or "null")


def wait_for_log(pattern):
    for _ in range(1200):
        with open("server.log") as log:
            if found := re.search(pattern, log.read(), re.DOTALL):
                return found
        time.sleep(0.05)
    raise AssertionError(f"the server never logged {pattern}")


def signed_in(name):
    client = Client()
    client.call("account/sign_in", email=f"{name}@example.com", password=PASSWORD)
    return client


def enroll(name, class_code):
    student = Client()
    account = {"name": name, "email": f"{name}@example.com", "password": PASSWORD}
    student.call("account/join", **account, code=None)
    mailed = wait_for_log(rf"{name}@example\.com.*?\b(\w{{4}}-\w{{4}}-\w{{4}})\s")[1]
    student.call("account/join", **account, code=mailed)
    student.call("enrollment/join", code=class_code, name=name)
    return student


def play(scene):
    settings = {"ADMIN_EMAIL": "admin@example.com", "ADMIN_PASSWORD": PASSWORD, "SMTP": "log"}
    with open("server.log", "w") as log:
        server = subprocess.Popen(
            [os.environ["PROGRAM"]], env=os.environ | settings, stdout=log, stderr=log
        )
    try:
        wait_for_log("listening")
        scene()
    finally:
        server.terminate()
        server.wait()
