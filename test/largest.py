#!/usr/bin/env python3
"""Runs the largest pattern, and a long course's worth of attempts, through the built server."""
import http.client
import json
import os
import re
import subprocess
import time
import uuid
from contextlib import contextmanager
from itertools import product

SIDE = 16
APPRENTICES = 10
ATTEMPTS_EACH = 300
PASSWORD = "a-password"


def wait_for_log(pattern):
    for _ in range(600):
        with open("server.log") as log:
            if found := re.search(pattern, log.read(), re.MULTILINE):
                return found
        time.sleep(0.05)
    raise TimeoutError(f"the server never logged {pattern}")


@contextmanager
def server():
    settings = {"ADMIN_EMAIL": "ida@example.com", "ADMIN_PASSWORD": PASSWORD, "SMTP": "log"}
    with open("server.log", "w") as log:
        process = subprocess.Popen(
            [os.environ["PROGRAM"]], env=os.environ | settings, stdout=log, stderr=log
        )
    try:
        wait_for_log("^ready")
        yield
    finally:
        process.terminate()
        process.wait()


class Person:
    cookie = ""

    def call(self, path, **arguments):
        connection = http.client.HTTPConnection("127.0.0.1", int(os.environ["PORT"]), timeout=30)
        headers = {
            "content-type": "application/json",
            "idempotency-key": str(uuid.uuid4()),
            "cookie": self.cookie,
        }
        connection.request("POST", f"/_calls/{path}", json.dumps(arguments), headers)
        reply = connection.getresponse()
        body = reply.read()
        connection.close()
        assert reply.status < 300, (path, reply.status, body)
        if cookies := reply.headers.get_all("set-cookie"):
            self.cookie = "; ".join(cookie.split(";")[0] for cookie in cookies)
        return json.loads(body or "null")


def invited(instructor, name):
    person, email = Person(), f"{name}@example.com"
    instructor.call("people/invite", name=name, email=email, role="apprentice")
    code = wait_for_log(rf"{email}.*You're invited.*\n.*/reset#(\w+)")[1]
    person.call("reset/set_password", code=code, password=PASSWORD)
    person.call("account/sign_in", email=email, password=PASSWORD)
    return person


# Every column is different, so this takes all sixteen shafts.
cloth = {"columns": [[row == thread for row in range(SIDE)] for thread in range(SIDE)]}
ida = Person()

with server():
    ida.call("account/sign_in", email="ida@example.com", password=PASSWORD)
    apprentices = [invited(ida, f"apprentice-{at}") for at in range(APPRENTICES)]

    design = {"title": "🧵" * 60, "brief": "🧵" * 600, "dye": "woad", "cloth": cloth}
    pattern_id = ida.call("patterns/add", design=design)
    ida.call("patterns/set_stage", seen=ida.call("patterns/get", id=pattern_id), stage="open")

    # Each attempt moves the threads along by one shaft, so every sixteenth is right.
    for apprentice, number in product(apprentices, range(ATTEMPTS_EACH)):
        threading = [(thread + number) % SIDE for thread in range(SIDE)]
        setup = {"threading": threading, "lifts": cloth["columns"]}
        verdict = apprentice.call(
            "attempts/hand_in", pattern_id=pattern_id, seen=cloth, setup=setup
        )
        grade, wrong = ("extra_credit", 0) if number % SIDE == 0 else ("no_match", 2 * SIDE)
        assert verdict == {"grade": grade, "wrong_crossings": wrong, "shafts": SIDE}, verdict

with server():
    started = time.monotonic()
    assert len(ida.call("attempts/all")) == APPRENTICES * ATTEMPTS_EACH
    results = [(it["attempt_count"], it["best_number"]) for it in ida.call("progress/standings")]
    assert results == [(ATTEMPTS_EACH, 1)] * APPRENTICES, results
    solutions = apprentices[0].call("classmates/solutions", pattern_id=pattern_id)
    assert len(solutions) == APPRENTICES - 1, solutions
    assert len(ida.call("account/addresses")) == APPRENTICES + 1
    assert list(apprentices[0].call("account/addresses").values()) == ["apprentice-0@example.com"]
    print(f"After a restart, these lists took {time.monotonic() - started:.2f} s.")
