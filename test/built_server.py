"""Starts the built server and calls it, for the scripts beside this file."""
import contextlib
import http.client
import json
import os
import re
import subprocess
import time

PASSWORD = "a-long-password-for-tests"
LANGUAGES = {"source": "english", "target": "german"}

# A decision about a job gives the revision that it was made from, so that a late one can be refused.
# That goes up by one whenever the job changes hands, and these scripts take each the shortest way.
WHEN_CREATED, WHEN_ASSIGNED, WHEN_FINISHED = 1, 2, 3


class Refused(Exception):
    """Its text is what the person is told."""


class Person:
    def __init__(self, cookie="", prints_times=False):
        self.cookie, self.prints_times = cookie, prints_times

    @property
    def timed(self):
        """The same person, who prints how long each call takes."""
        return Person(self.cookie, prints_times=True)

    def call(self, name, /, **arguments):
        started = time.monotonic()
        connection = http.client.HTTPConnection("127.0.0.1", int(os.environ["PORT"]), timeout=60)
        headers = {"content-type": "application/json", "cookie": self.cookie}
        connection.request("POST", f"/_calls/{name}", json.dumps(arguments), headers)
        reply = connection.getresponse()
        body = reply.read()
        if self.prints_times:
            print(f"{name}: {(time.monotonic() - started) * 1000:.0f} ms")
        if 400 <= reply.status < 500:
            raise Refused(json.loads(body)["message"])
        assert reply.status < 300, f"{name}: {reply.status} {body}"
        for header, value in reply.getheaders():
            if header.lower() == "set-cookie":
                self.cookie += value.split(";")[0] + "; "
        return json.loads(body) if body else None

    def paste(self, client_id, rows, languages=LANGUAGES):
        """Returns how many pairs were added."""
        batch = {"client_id": client_id, "languages": languages, "rows": rows}
        return self.call("memory/add_batch", batch=batch)["added"]

    def list_pairs(self, search="", filter="", page=1, page_size=25):
        query = {"search": search, "filter": filter, "sort": "", "page": page, "page_size": page_size}
        return self.call("memory/list", query=query)

    def set_terms(self, client_id, **terms):
        was = self.call("clients/overview", id=client_id)["client"]["details"]
        self.call("clients/update", id=client_id, change={"was": was, "now": {**was, **terms}})

    def create_job(self, client_id, text, languages=LANGUAGES, by_lines=True, title="Manual", instructions=""):
        """Returns its number."""
        brief = {"title": title, "instructions": instructions}
        order = {"client_id": client_id, "languages": languages, "brief": brief, "text": text, "by_lines": by_lines}
        return self.call("jobs/create", order=order)

    def assign(self, number):
        """Gives a job to the freelancer from `invite_freelancer`."""
        [freelancer] = self.call("assignments/freelancers", number=number)
        seen = {"number": number, "revision": WHEN_CREATED}
        self.call("assignments/assign", seen=seen, freelancer_id=freelancer["id"])

    def look(self, number, page):
        """Gets a page's matches, as a freelancer's screen does."""
        self.call("work/open_matches", number=number, page=page)
        return self.call("work/matches", number=number, page=page)

    def write(self, number, position, text):
        """Saves the first thing that's typed for a sentence."""
        typed = {"text": text, "id": {"run_id": "first", "number": 1}, "revision": 0, "typed_over": []}
        self.call("work/write", number=number, position=position, typed=typed)

    def finish(self, number):
        self.call("handover/finish", seen={"number": number, "revision": WHEN_ASSIGNED})

    def file(self, number):
        """Adds a job to the memory, and returns how many pairs were new."""
        return self.call("handover/file", seen={"number": number, "revision": WHEN_FINISHED})


def wait_for(attempt):
    for _ in range(600):
        try:
            if result := attempt():
                return result
        except ConnectionError:
            pass
        time.sleep(0.1)
    raise TimeoutError


def signed_in(email):
    person = Person()
    person.call("account/sign_in", email=email, password=PASSWORD)
    return person


def invite_freelancer(manager):
    manager.call("people/invite", name="Jonas", email="jonas@example.com", role="freelancer")
    link = wait_for(lambda: re.search(r"/reset#([\w-]+)", open("server.log").read()))
    Person().call("reset/set_password", code=link[1], password=PASSWORD)
    return signed_in("jonas@example.com")


@contextlib.contextmanager
def running():
    """Gives the first manager, signed in."""
    settings = {"ADMIN_EMAIL": "mia@example.com", "ADMIN_PASSWORD": PASSWORD, "SMTP": "log"}
    with open("server.log", "w") as log:
        server = subprocess.Popen([os.environ["PROGRAM"]], env=os.environ | settings, stdout=log, stderr=log)
    try:
        yield wait_for(lambda: signed_in("mia@example.com"))
    finally:
        server.terminate()
        server.wait()
