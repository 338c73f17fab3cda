#!/usr/bin/env python3
"""Hides 10,000 reported posts with 5,000 combinations, and times the queue's first page."""
import http.client
import json
import os
import subprocess
import threading
import time
from concurrent.futures import ThreadPoolExecutor

POSTS, RETIRED, DAILY_POSTS, DAILY_REPORTS = 10_000, 5_000, 500, 20
PASSWORD = "a long password"
local = threading.local()


def call(token, method, path, body=None):
    if not hasattr(local, "connection"):
        local.connection = http.client.HTTPConnection("127.0.0.1", int(os.environ["PORT"]))
    headers = {"content-type": "application/json"}
    if token:
        headers["authorization"] = f"Bearer {token}"
    local.connection.request(method, path, body and json.dumps(body), headers)
    response = local.connection.getresponse()
    reply = response.read()
    assert response.status in (200, 201, 204), (method, path, response.status, reply)
    return json.loads(reply) if reply else None


def each(work, items, workers=16):
    with ThreadPoolExecutor(workers) as pool:
        return list(pool.map(work, items))


def enter(path, name):
    return call(None, "POST", path, {"name": name, "password": PASSWORD})["token"]


def phrase(entry, *parts):
    return {"entry": entry, "parts": list(parts)}


def you_are(word):
    return phrase("you-are", phrase(word))


def fill_phrasebook(admin):
    english = {"name": "English", "numbers": [], "respect": "nobody", "is_fallback": True}
    call(admin, "PUT", "/languages/en", english)

    def add(entry_id, kind="word", slots=()):
        entry = {"kind": kind, "opens": True, "slots": [{"name": it, "kinds": ["word"]} for it in slots]}
        text = " ".join([entry_id, *(f"{{{it}}}" for it in slots)])
        call(admin, "PUT", f"/entries/{entry_id}", entry)
        call(admin, "PUT", f"/entries/{entry_id}/wordings/en", {"forms": [{"text": text}]})
        call(admin, "PUT", f"/entries/{entry_id}/approval")

    add("nick", "nickname")
    add("you-are", slots=["a"])
    add("and", slots=["a", "b"])
    each(add, ["pig", "lion", *(f"w{number}" for number in range(RETIRED))])


def send_and_report(name, messages):
    """A child posts these, and has as many friends as it takes to queue a report of each."""
    born = time.gmtime().tm_year - 9
    profile = {"nickname": phrase("nick"), "born": born, "languages": {"own": "en", "fallback": "en"}}
    guardian = enter("/join", name)
    author = call(guardian, "POST", "/children", {"password": PASSWORD, "profile": profile})
    token = enter("/login", author["login"])
    ids = [call(token, "POST", "/posts", message)["id"] for message in messages]
    for at in range(0, len(ids), DAILY_REPORTS):
        friend = call(guardian, "POST", "/children", {"password": PASSWORD, "profile": profile})
        for one, other in [(author, friend), (friend, author)]:
            call(guardian, "PUT", f"/children/{one['id']}/friends/{other['id']}")
        for post in ids[at : at + DAILY_REPORTS]:
            assert call(guardian, "POST", f"/children/{friend['id']}/messages/{post}/reports") is None
    return ids


def check():
    admin = enter("/login", "admin")
    for duty in ["editor", "moderator"]:
        call(admin, "PUT", f"/staff/admin/{duty}")
    fill_phrasebook(admin)
    unkind = [phrase("and", you_are("pig"), you_are(f"w{at % RETIRED}")) for at in range(POSTS)]
    starts = range(0, POSTS, DAILY_POSTS)
    each(lambda at: send_and_report(f"guardian{at}", unkind[at : at + DAILY_POSTS]), starts, workers=4)
    new = send_and_report("last", [you_are("lion")])

    def retire(shape):
        return call(admin, "POST", "/retired", {"all_of": [shape]})["id"]

    def check_first_page(what):
        began = time.monotonic()
        page = call(admin, "GET", "/moderation/reports/en")
        took = time.monotonic() - began
        print(f"{took * 1000:6.0f} ms  {what}")
        assert [row["id"] for row in page["messages"]] == new and "next" not in page, page
        assert took < 10, "the first page took too long"

    ids = each(retire, [you_are(f"w{number}") for number in range(RETIRED)])
    check_first_page("each combination hides two posts")
    each(lambda retirement: call(admin, "DELETE", f"/retired/{retirement}"), ids)

    # Every post has all of these entries, so no post can be ruled out by what it lacks.
    each(retire, [phrase("and", you_are("pig"), you_are("pig"))] * (RETIRED - 1))
    retire(you_are("pig"))
    check_first_page("only the last combination hides any, and the rest nearly do")


settings = {**os.environ, "ADMIN_NAME": "admin", "ADMIN_PASSWORD": PASSWORD}
with open("server.log", "a") as log:
    server = subprocess.Popen(
        [os.environ["PROGRAM"]], env=settings, stdout=subprocess.PIPE, stderr=log
    )
try:
    assert server.stdout.readline(), "the server didn't start"
    check()
finally:
    server.kill()
