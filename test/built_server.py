"""Starts the built server and calls it, for the scripts beside this file."""
import contextlib
import http.client
import json
import os
import re
import subprocess
import time

PASSWORD = "a-long-password-for-tests"
LANGUAGES = {"source": "english", "target": "german"}


class Refused(Exception):
    """Its text is what the person is told."""


class Person:
    def __init__(self):
        self.cookie = ""

    def call(self, name, /, **arguments):
        connection = http.client.HTTPConnection("127.0.0.1", int(os.environ["PORT"]), timeout=60)
        headers = {"content-type": "application/json", "cookie": self.cookie}
        connection.request("POST", f"/_calls/{name}", json.dumps(arguments), headers)
        reply = connection.getresponse()
        body = reply.read()
        if 400 <= reply.status < 500:
            raise Refused(json.loads(body)["message"])
        assert reply.status < 300, f"{name}: {reply.status} {body}"
        for header, value in reply.getheaders():
            if header.lower() == "set-cookie":
                self.cookie += value.split(";")[0] + "; "
        return json.loads(body) if body else None

    def timed_call(self, name, /, **arguments):
        started = time.monotonic()
        result = self.call(name, **arguments)
        print(f"{name}: {(time.monotonic() - started) * 1000:.0f} ms")
        return result

    def look(self, number, page):
        """Gets a page's matches, as a freelancer's screen does."""
        self.timed_call("work/open_matches", number=number, page=page)
        return self.timed_call("work/matches", number=number, page=page)


def wait_for(attempt):
    for _ in range(600):
        try:
            if result := attempt():
                return result
        except ConnectionError:
            pass
        time.sleep(0.1)
    raise TimeoutError


def signed_in(email):
    person = Person()
    person.call("account/sign_in", email=email, password=PASSWORD)
    return person


def invite_freelancer(manager):
    manager.call("people/invite", name="Jonas", email="jonas@example.com", role="freelancer")
    link = wait_for(lambda: re.search(r"/reset#([\w-]+)", open("server.log").read()))
    Person().call("reset/set_password", code=link[1], password=PASSWORD)
    return signed_in("jonas@example.com")


@contextlib.contextmanager
def running():
    """Gives the first manager, signed in."""
    settings = {"ADMIN_EMAIL": "mia@example.com", "ADMIN_PASSWORD": PASSWORD, "SMTP": "log"}
    with open("server.log", "w") as log:
        server = subprocess.Popen([os.environ["PROGRAM"]], env=os.environ | settings, stdout=log, stderr=log)
    try:
        yield wait_for(lambda: signed_in("mia@example.com"))
    finally:
        server.terminate()
        server.wait()
