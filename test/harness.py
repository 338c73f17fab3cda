"""What the scripts in this folder share. It has no #! line, so it isn't run as one of them."""
import http.client
import json
import os
import subprocess
import threading
import time
from concurrent.futures import ThreadPoolExecutor

PASSWORD = "a long password"
local = threading.local()


class Server:
    """Runs the built program for the length of a `with` block, with these extra variables."""

    def __init__(self, **settings):
        self.settings = {**os.environ, "ADMIN_NAME": "admin", "ADMIN_PASSWORD": PASSWORD, **settings}

    def __enter__(self):
        self.start()
        return self

    def __exit__(self, *_):
        self.kill()

    def start(self):
        with open("server.log", "a") as log:
            self.process = subprocess.Popen(
                [os.environ["PROGRAM"]], env=self.settings, stdout=subprocess.PIPE, stderr=log
            )
        assert self.process.stdout.readline(), "the server didn't start"
        local.connection = None

    def kill(self):
        self.process.kill()
        self.process.wait()

    def stop(self):
        self.process.terminate()
        assert self.process.wait(30) == 0, "the server didn't stop cleanly"


def send(token, method, path, body=None):
    """Returns the status and the reply. A body that's a string is sent as it is."""
    if not getattr(local, "connection", None):
        local.connection = http.client.HTTPConnection("127.0.0.1", int(os.environ["PORT"]))
    headers = {"content-type": "application/json"}
    if token:
        headers["authorization"] = f"Bearer {token}"
    text = body if body is None or isinstance(body, str) else json.dumps(body)
    local.connection.request(method, path, text, headers)
    response = local.connection.getresponse()
    reply = response.read()
    return response.status, json.loads(reply) if reply else None


def call(token, method, path, body=None, status=(200, 201, 204)):
    """Returns the reply, which has to have one of those statuses."""
    got, reply = send(token, method, path, body)
    assert got in status, (method, path, got, reply)
    return reply


def each(work, items, workers=16):
    with ThreadPoolExecutor(workers) as pool:
        return list(pool.map(work, items))


def enter(path, name):
    """Returns a token. The path is "/join" or "/login"."""
    return call(None, "POST", path, {"name": name, "password": PASSWORD})["token"]


def admin_with_both_duties():
    admin = enter("/login", "admin")
    for duty in ["editor", "moderator"]:
        call(admin, "PUT", f"/staff/admin/{duty}")
    return admin


def phrase(entry, *parts):
    return {"entry": entry, "parts": list(parts)}


def language(is_fallback):
    return {"name": "plain", "numbers": [], "respect": "nobody", "is_fallback": is_fallback}


def add_entry(editor, entry_id, entry, text, language_id="en"):
    call(editor, "PUT", f"/entries/{entry_id}", entry)
    call(editor, "PUT", f"/entries/{entry_id}/wordings/{language_id}", {"forms": [{"text": text}]})
    call(editor, "PUT", f"/entries/{entry_id}/approval")


def new_child(own="en", fallback="en"):
    """The body that adds a child, whose nickname is the entry "nick"."""
    languages = {"own": own, "fallback": fallback}
    profile = {"nickname": phrase("nick"), "born": time.gmtime().tm_year - 9, "languages": languages}
    return {"password": PASSWORD, "profile": profile}


def add_child(guardian, **languages):
    """Returns the child's `id` and `login`, and their `guardian`'s token."""
    return {**call(guardian, "POST", "/children", new_child(**languages)), "guardian": guardian}


def signed_in(child):
    """The same child, with a `token` of their own."""
    return {**child, "token": enter("/login", child["login"])}


def approve(child, friend):
    call(child["guardian"], "PUT", f"/children/{child['id']}/friends/{friend['id']}")


def befriend(one, other):
    approve(one, other)
    approve(other, one)
