#!/usr/bin/env python3
"""Has strangers fill a server with 200 MB, and checks that the admin can get the room back."""
import http.client
import json
import os
import subprocess
import threading
import time
from concurrent.futures import ThreadPoolExecutor

STRANGERS, CHILDREN_EACH, DAILY = 6, 30, 500
PASSWORD = "a long password"
local = threading.local()


def send(token, method, path, body=None):
    if not hasattr(local, "connection"):
        local.connection = http.client.HTTPConnection("127.0.0.1", int(os.environ["PORT"]))
    headers = {"content-type": "application/json"}
    if token:
        headers["authorization"] = f"Bearer {token}"
    local.connection.request(method, path, body and json.dumps(body), headers)
    response = local.connection.getresponse()
    reply = response.read()
    return response.status, json.loads(reply) if reply else None


def call(token, method, path, body=None):
    status, reply = send(token, method, path, body)
    assert status in (200, 201, 204), (method, path, status, reply)
    return reply


def enter(path, name):
    return call(None, "POST", path, {"name": name, "password": PASSWORD})["token"]


def phrase(entry, *parts):
    return {"entry": entry, "parts": list(parts)}


WORD = phrase("word")
LARGEST = phrase("eight", *[phrase("eight", *[WORD] * 8)] * 3, *[WORD] * 5)


def fill_phrasebook(admin):
    for duty in ["editor", "moderator"]:
        call(admin, "PUT", f"/staff/admin/{duty}")
    english = {"name": "English", "numbers": [], "respect": "nobody", "is_fallback": True}
    call(admin, "PUT", "/languages/en", english)
    slots = [{"name": f"s{at}", "kinds": ["word"]} for at in range(8)]
    pattern = " ".join(f"{{s{at}}}" for at in range(8))
    for name, entry, text in [
        ("eight", {"kind": "word", "opens": True, "slots": slots}, pattern),
        ("word", {"kind": "word"}, "word"),
        ("nick", {"kind": "nickname"}, "nick"),
    ]:
        call(admin, "PUT", f"/entries/{name}", entry)
        call(admin, "PUT", f"/entries/{name}/wordings/en", {"forms": [{"text": text}]})
        call(admin, "PUT", f"/entries/{name}/approval")


def add_child(guardian):
    languages = {"own": "en", "fallback": "en"}
    profile = {"nickname": phrase("nick"), "born": time.gmtime().tm_year - 9, "languages": languages}
    child = call(guardian, "POST", "/children", {"password": PASSWORD, "profile": profile})
    return {"id": child["id"], "token": enter("/login", child["login"]), "guardian": guardian}


def approve(child, friend):
    call(child["guardian"], "PUT", f"/children/{child['id']}/friends/{friend['id']}")


def post(child):
    status, reply = send(child["token"], "POST", "/posts", LARGEST)
    assert status in (201, 507), (status, reply)
    return status


def flood(child):
    """Returns how many posts were saved."""
    return next((sent for sent in range(DAILY) if post(child) == 507), DAILY)


def check():
    fill_phrasebook(enter("/login", "admin"))
    a, b = add_child(enter("/join", "funke")), add_child(enter("/join", "claire"))
    approve(a, b)
    approve(b, a)
    assert post(b) == 201
    reported = call(b["token"], "POST", "/posts", LARGEST)["id"]
    call(a["token"], "POST", f"/messages/{reported}/reports")
    names = [f"stranger{number}{'@example.com' * (number % 2)}" for number in range(STRANGERS)]
    strangers = [enter("/join", name) for name in names]
    with ThreadPoolExecutor(2) as pool:
        children = list(pool.map(add_child, strangers * CHILDREN_EACH))

    asker, befriended = children[-2:]
    for one, other in [(asker, a), (befriended, a), (a, befriended)]:
        approve(one, other)

    # Requests take memory too, so once a crowd is refused, they fill the rest one at a time.
    sent, at_once = 0, 16
    while post(a) == 201:
        wave, children = children[:at_once], children[at_once:]
        assert wave, "the server never filled up"
        with ThreadPoolExecutor(at_once) as pool:
            counts = list(pool.map(flood, wave))
        sent += sum(counts)
        if min(counts) < DAILY:
            at_once = 1

    call(a["guardian"], "DELETE", f"/children/{a['id']}/friends/{asker['id']}")
    call(a["token"], "DELETE", f"/friends/{befriended['id']}")
    admin = enter("/login", "admin")
    assert [row["id"] for row in call(admin, "GET", "/moderation/reports/en")["messages"]] == [reported]
    call(admin, "DELETE", f"/messages/{reported}/reports")
    listed = call(admin, "GET", "/guardians")["guardians"]
    assert sorted(row["name"] for row in listed[:STRANGERS]) == names, listed
    assert sum(row["messages"] for row in listed[:STRANGERS]) == sent, listed
    began = time.monotonic()
    for name in names:
        call(admin, "DELETE", f"/guardians/{name}")

    def has_room():
        path = f"/children/{b['id']}/password"
        return post(a) == 201 and send(b["guardian"], "PUT", path, {"password": PASSWORD})[0] == 204

    while not has_room():
        assert time.monotonic() - began < 60, "the room didn't come back within a minute"
        time.sleep(0.5)
    print(f"{sent} posts filled it, and the room came back in {time.monotonic() - began:.1f} s")
    listed = call(admin, "GET", "/guardians")["guardians"]
    assert [row["name"] for row in listed] == ["funke", "claire"], listed
    assert any(shown["author"] == b["id"] for shown in call(a["token"], "GET", "/feed")["messages"])


settings = {**os.environ, "ADMIN_NAME": "admin", "ADMIN_PASSWORD": PASSWORD, "STET_MEMORY": "200M"}
with open("server.log", "a") as log:
    server = subprocess.Popen(
        [os.environ["PROGRAM"]], env=settings, stdout=subprocess.PIPE, stderr=log
    )
try:
    assert server.stdout.readline(), "the server didn't start"
    check()
finally:
    server.kill()
