"""Starts the built server, and calls it as the page would."""
import http.client
import json
import os
import re
import subprocess
import time
import uuid
from contextlib import contextmanager

PASSWORD = "a-password"


def wait_for_log(pattern):
    for _ in range(600):
        with open("server.log") as log:
            if found := re.search(pattern, log.read(), re.MULTILINE):
                return found
        time.sleep(0.05)
    raise TimeoutError(f"the server never logged {pattern}")


@contextmanager
def server():
    settings = {"ADMIN_EMAIL": "ida@example.com", "ADMIN_PASSWORD": PASSWORD, "SMTP": "log"}
    with open("server.log", "w") as log:
        process = subprocess.Popen(
            [os.environ["PROGRAM"]], env=os.environ | settings, stdout=log, stderr=log
        )
    try:
        wait_for_log("^ready")
        yield
    finally:
        process.terminate()
        process.wait()


class Person:
    cookie = ""

    def call(self, path, **arguments):
        connection = http.client.HTTPConnection("127.0.0.1", int(os.environ["PORT"]), timeout=30)
        headers = {
            "content-type": "application/json",
            "idempotency-key": str(uuid.uuid4()),
            "cookie": self.cookie,
        }
        connection.request("POST", f"/_calls/{path}", json.dumps(arguments), headers)
        reply = connection.getresponse()
        body = reply.read()
        connection.close()
        assert reply.status < 300, (path, reply.status, body)
        if cookies := reply.headers.get_all("set-cookie"):
            self.cookie = "; ".join(cookie.split(";")[0] for cookie in cookies)
        return json.loads(body or "null")


def signed_in(name):
    """Ida is the admin."""
    person = Person()
    person.call("account/sign_in", email=f"{name}@example.com", password=PASSWORD)
    return person


def invitation(instructor, name):
    """Invites an apprentice, and returns the code in their link."""
    email = f"{name}@example.com"
    instructor.call("people/invite", name=name, email=email, role="apprentice")
    return wait_for_log(rf"{email}.*You're invited.*\n.*/reset#(\w+)")[1]


def invited(instructor, name):
    Person().call("reset/set_password", code=invitation(instructor, name), password=PASSWORD)
    return signed_in(name)


def move_to(instructor, pattern_id, stage):
    seen = instructor.call("patterns/get", id=pattern_id)
    instructor.call("patterns/set_stage", seen=seen, stage=stage)


def published(instructor, title, rows, **more):
    """Rows are such as "#.#.", where # is a thread that lies on top. Returns the pattern's id."""
    cloth = {"columns": [[it == "#" for it in column] for column in zip(*rows)]}
    design = {"title": title, "brief": "", "dye": "indigo", "cloth": cloth} | more
    pattern_id = instructor.call("patterns/add", design=design)
    move_to(instructor, pattern_id, "open")
    return pattern_id
