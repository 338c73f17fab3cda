#!/usr/bin/env python3
"""Runs the built server at its limits, kills it, and checks what a child then reads."""
import time

from harness import (
    PASSWORD, Server, add_child, add_entry, admin_with_both_duties, befriend, call, each, enter,
    language, new_child, phrase, signed_in,
)

ENTRIES, LANGUAGES, RETIRED, FRIENDS, CHILDREN_EACH, PAGE = 10_000, 100, 5_000, 200, 30, 100
DAILY_REPORTS = 20


def timed(token, method, path, body=None, **options):
    began = time.monotonic()
    reply = call(token, method, path, body, **options)
    print(f"{(time.monotonic() - began) * 1000:6.0f} ms  {method} {path}")
    return reply


def fill_phrasebook(admin):
    for number in range(LANGUAGES):
        call(admin, "PUT", f"/languages/l{number}", language(number == 0))

    def add(entry_id, entry, text):
        add_entry(admin, entry_id, entry, text, language_id="l0")

    for name, count in [("one", 1), ("two", 2), ("eight", 8)]:
        slots = [{"name": f"s{at}", "kinds": ["word"], "agrees": True} for at in range(count)]
        text = " ".join(f"{{s{at}}}" for at in range(count))
        add(name, {"kind": "word", "opens": True, "answers": ["word"], "slots": slots}, text)
    add("nick", {"kind": "nickname"}, "nick")
    each(lambda number: add(f"w{number}", {"kind": "word"}, "w" * 500), range(ENTRIES - 4))
    call(admin, "PUT", "/entries/extra", {"kind": "word"}, status=[409])
    call(admin, "PUT", "/languages/extra", language(False), status=[409])


def make_friends():
    """Returns a child who has all the friends allowed, their token, and their friends' tokens."""
    guardians = [enter("/join", f"guardian{at}") for at in range(FRIENDS // CHILDREN_EACH + 1)]

    def add(number):
        return add_child(guardians[number // CHILDREN_EACH], own="l1", fallback="l0")

    reader, *friends, extra = each(add, range(FRIENDS + 2), workers=2)
    for friend in friends:
        befriend(reader, friend)
    call(guardians[0], "PUT", f"/children/{reader['id']}/friends/{extra['id']}", status=[409])
    call(guardians[0], "POST", "/children", new_child("l1", "l0"), status=[409])
    timed(guardians[0], "GET", "/children")
    timed(guardians[0], "GET", f"/children/{reader['id']}/friends?limit={PAGE}")
    token, *tokens = each(lambda child: signed_in(child)["token"], [reader, *friends], workers=2)
    return reader, token, tokens


def largest_message():
    """It has 40 entries, and is 8 deep."""
    words = [phrase(f"w{number}") for number in range(30)]
    groups = [phrase("eight", *words[at : at + 8]) for at in (0, 8, 16)]
    message = phrase("eight", *groups, *words[24:29])
    for _ in range(3):
        message = phrase("one", message)
    return phrase("two", phrase("one", message), phrase("one", words[29]))


def fill_queue(reader, friends, message):
    """Returns a page of replies. Each friend reports the first, and as many others as they may."""
    post = call(reader, "POST", "/posts", message)["id"]
    path = f"/messages/{post}/replies"
    first, *rest = [call(reader, "POST", path, message)["id"] for _ in range(PAGE)]

    def report(at):
        for reply in [first] + (rest * 2)[at % len(rest) :][: DAILY_REPORTS - 1]:
            call(friends[at], "POST", f"/messages/{reply}/reports")
        assert call(friends[at], "POST", f"/messages/{post}/reports") == {"queued": False}

    each(report, range(FRIENDS))
    return [first, *rest]


def check_quotes(reader, path):
    """Reads a page in which each reply quotes a different message, from the page before."""
    first = call(reader, "GET", f"{path}?limit={PAGE}")
    second = timed(reader, "GET", f"{path}?limit={PAGE}&from={first['next']}")["messages"]
    quoted = {
        shown["id"]: {field: shown[field] for field in ["author", "nickname", "language", "text"]}
        for shown in first["messages"]
    }
    assert len(quoted) == PAGE and {shown["reply_to"]: shown["answers"] for shown in second} == quoted


def check_exchanges(admin, reader, post, message):
    """Replaces what's retired with exchanges, which match but for the end of their `answering`."""
    while page := call(admin, "GET", f"/retired?limit={PAGE}")["retired"]:
        each(lambda row: call(admin, "DELETE", f"/retired/{row['id']}"), page)

    def exchange(number):
        return {"all_of": [near_match(0)], "answering": [near_match(100 + number)]}

    each(lambda number: call(admin, "POST", "/retired", exchange(number)), range(RETIRED))
    call(admin, "POST", "/retired", exchange(RETIRED), status=[409])
    print("With exchanges:")
    timed(reader, "GET", f"/feed?limit={PAGE}")
    for token, path in [(reader, f"/posts/{post}/replies"), (admin, "/moderation/reports/l0")]:
        assert len(timed(token, "GET", f"{path}?limit={PAGE}")["messages"]) == PAGE

    check_quotes(reader, f"/posts/{post}/replies")

    # The store ends this page early, for its size.
    listed = timed(admin, "GET", f"/moderation/messages/l0?limit={PAGE}")
    assert listed["next"] and {row["is_retired"] for row in listed["messages"]} == {False}
    timed(reader, "POST", f"/messages/{post}/replies", message)
    draft = {**message, "parts": [message["parts"][0], phrase("one")]}
    offer = timed(reader, "POST", f"/messages/{post}/choices?limit={PAGE}", {"draft": draft})
    assert len(offer["choices"]) == PAGE


def check_reports(ward, reader, post):
    """The child reports a page of replies, most of them over the limit, and the guardian reads it."""
    replies = call(reader, "GET", f"/posts/{post}/replies?limit={PAGE}")["messages"]
    for reply in replies:
        call(reader, "POST", f"/messages/{reply['id']}/reports")
        del reply["answers"]
    listed = timed(ward["guardian"], "GET", f"/children/{ward['id']}/reports?limit={PAGE}")["reports"]
    assert len(listed) == PAGE and [row["message"] for row in listed] == replies[::-1]


def near_match(word):
    """The largest message has this shape, if it has that word."""
    return phrase("two", phrase("one", phrase("eight", phrase(f"w{word}"))))


def check(server):
    admin = admin_with_both_duties()
    fill_phrasebook(admin)
    ward, reader, friends = make_friends()
    friend, message = friends[0], largest_message()
    reported = fill_queue(reader, friends, message)
    posts = each(lambda _: call(friend, "POST", "/posts", message)["id"], range(PAGE))
    replies = each(lambda _: call(friend, "POST", f"/messages/{posts[0]}/replies", message), range(PAGE))
    each(lambda reply: call(friend, "POST", f"/messages/{reply['id']}/replies", message), replies)

    # Each of these nearly matches the message, which is the most work to rule out.
    def retire(number, **options):
        call(admin, "POST", "/retired", {"all_of": [near_match(100 + number)]}, **options)

    each(retire, range(RETIRED - 1))

    # No entry can hold a nickname, and it takes a look at them all to know that.
    impossible = phrase("eight", *[phrase("eight", *[phrase("nick")] * 8)] * 4)
    timed(admin, "POST", "/retired", {"all_of": [impossible] * 8}, status=[422])
    timed(reader, "POST", "/posts", message)
    timed(reader, "POST", f"/messages/{posts[0]}/replies", message)
    call(reader, "POST", "/posts", '{"entry":"one","parts":[' * 2000 + "]}" * 2000, status=[400])
    timed(admin, "PUT", "/languages/l0", language(True))

    server.kill()
    server.start()

    feed = timed(reader, "GET", f"/feed?limit={PAGE}")["messages"]
    assert [shown["text"] for shown in feed] == [" ".join(["w" * 500] * 30)] * PAGE
    assert len(timed(reader, "GET", f"/posts/{posts[0]}/replies?limit={PAGE}")["messages"]) == PAGE
    assert len(timed(reader, "GET", "/friends")["friends"]) == FRIENDS
    draft = {**message, "parts": [message["parts"][0], phrase("one")]}
    assert len(timed(reader, "POST", f"/choices?limit={PAGE}", {"draft": draft})["choices"]) == PAGE
    timed(reader, "POST", f"/messages/{posts[0]}/choices", {})
    timed(reader, "POST", "/nickname-choices/l0", {})
    for path in ["/entries", "/retired", "/moderation/messages/l0"]:
        timed(admin, "GET", f"{path}?limit={PAGE}")

    as_ward = f"/children/{ward['id']}"
    assert timed(ward["guardian"], "GET", f"{as_ward}/feed?limit={PAGE}")["messages"] == feed
    timed(ward["guardian"], "GET", f"{as_ward}/posts/{posts[0]}/replies?limit={PAGE}")
    check_quotes(reader, f"/posts/{posts[0]}/replies")
    check_quotes(ward["guardian"], f"{as_ward}/posts/{posts[0]}/replies")
    queue = timed(admin, "GET", f"/moderation/reports/l0?limit={PAGE}")["messages"]
    assert [row["id"] for row in queue] == reported and queue[0]["reports"] == FRIENDS
    assert sum(row["reports"] for row in queue) == FRIENDS * DAILY_REPORTS
    assert all(row["answers"]["phrase"] == message for row in queue)
    timed(admin, "DELETE", f"/messages/{reported[0]}/reports")
    timed(reader, "POST", f"/messages/{posts[1]}/reports")
    timed(ward["guardian"], "POST", f"{as_ward}/messages/{posts[2]}/reports")

    call(admin, "POST", "/retired", {"all_of": [phrase("one", phrase("w28"))]})
    retire(RETIRED, status=[409])
    assert timed(reader, "GET", f"/feed?limit={PAGE}")["messages"] == []
    assert timed(admin, "GET", f"/moderation/reports/l0?limit={PAGE}")["messages"] == []
    check_exchanges(admin, reader, posts[0], message)
    check_reports(ward, reader, posts[0])
    timed(admin, "PUT", "/me/password", {"password": PASSWORD, "new_password": "xy" * 2048})
    server.stop()


with Server() as running:
    check(running)
