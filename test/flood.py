#!/usr/bin/env python3
"""Has strangers fill a server with 200 MB, and checks that the admin can get the room back."""
import time

from harness import (
    PASSWORD, Server, add_child, add_entry, admin_with_both_duties, approve, befriend, call, each,
    enter, language, phrase, send, signed_in,
)

STRANGERS, CHILDREN_EACH, DAILY = 6, 30, 500
WORD = phrase("word")
LARGEST = phrase("eight", *[phrase("eight", *[WORD] * 8)] * 3, *[WORD] * 5)


def fill_phrasebook(admin):
    call(admin, "PUT", "/languages/en", language(is_fallback=True))
    slots = [{"name": f"s{at}", "kinds": ["word"]} for at in range(8)]
    pattern = " ".join(f"{{s{at}}}" for at in range(8))
    add_entry(admin, "eight", {"kind": "word", "opens": True, "slots": slots}, pattern)
    add_entry(admin, "word", {"kind": "word"}, "word")
    add_entry(admin, "nick", {"kind": "nickname"}, "nick")


def post(child):
    status, reply = send(child["token"], "POST", "/posts", LARGEST)
    assert status in (201, 507), (status, reply)
    return status


def flood(child):
    """Returns how many posts were saved."""
    return next((sent for sent in range(DAILY) if post(child) == 507), DAILY)


def check():
    fill_phrasebook(admin_with_both_duties())
    a, b = [signed_in(add_child(enter("/join", name))) for name in ["funke", "claire"]]
    befriend(a, b)
    assert post(b) == 201
    reported = call(b["token"], "POST", "/posts", LARGEST)["id"]
    call(a["token"], "POST", f"/messages/{reported}/reports")
    names = [f"stranger{number}{'@example.com' * (number % 2)}" for number in range(STRANGERS)]
    strangers = [enter("/join", name) for name in names]
    children = each(lambda token: signed_in(add_child(token)), strangers * CHILDREN_EACH, workers=2)

    asker, befriended = children[-2:]
    for one, other in [(asker, a), (befriended, a), (a, befriended)]:
        approve(one, other)

    # Requests take memory too, so once a crowd is refused, they fill the rest one at a time.
    sent, at_once = 0, 16
    while post(a) == 201:
        wave, children = children[:at_once], children[at_once:]
        assert wave, "the server never filled up"
        counts = each(flood, wave, workers=at_once)
        sent += sum(counts)
        if min(counts) < DAILY:
            at_once = 1

    call(a["guardian"], "DELETE", f"/children/{a['id']}/friends/{asker['id']}")
    call(a["token"], "DELETE", f"/friends/{befriended['id']}")
    admin = enter("/login", "admin")
    assert [row["id"] for row in call(admin, "GET", "/moderation/reports/en")["messages"]] == [reported]
    call(admin, "DELETE", f"/messages/{reported}/reports")
    listed = call(admin, "GET", "/guardians")["guardians"]
    assert sorted(row["name"] for row in listed[:STRANGERS]) == names, listed
    assert sum(row["messages"] for row in listed[:STRANGERS]) == sent, listed
    began = time.monotonic()
    for name in names:
        call(admin, "DELETE", f"/guardians/{name}")

    def has_room():
        path = f"/children/{b['id']}/password"
        return post(a) == 201 and send(b["guardian"], "PUT", path, {"password": PASSWORD})[0] == 204

    while not has_room():
        assert time.monotonic() - began < 60, "the room didn't come back within a minute"
        time.sleep(0.5)
    print(f"{sent} posts filled it, and the room came back in {time.monotonic() - began:.1f} s")
    listed = call(admin, "GET", "/guardians")["guardians"]
    assert [row["name"] for row in listed] == ["funke", "claire"], listed
    assert any(shown["author"] == b["id"] for shown in call(a["token"], "GET", "/feed")["messages"])


with Server(STET_MEMORY="200M"):
    check()
