#!/usr/bin/env python3
"""Runs the built server at its limits, kills it, and checks what a child then reads."""
import time

from harness import (
    PASSWORD, Server, add_child, add_entry, admin_with_both_duties, befriend, call, each, enter,
    language, new_child, phrase, signed_in,
)

ENTRIES, LANGUAGES, RETIRED, FRIENDS, CHILDREN_EACH, PAGE = 10_000, 100, 5_000, 200, 30, 100
DAILY_REPORTS = 20


def timed(token, method, path, body=None, **options):
    began = time.monotonic()
    reply = call(token, method, path, body, **options)
    print(f"{(time.monotonic() - began) * 1000:6.0f} ms  {method} {path}")
    return reply


def fill_phrasebook(admin):
    for number in range(LANGUAGES):
        call(admin, "PUT", f"/languages/l{number}", language(number == 0))

    def add(entry_id, entry, text):
        add_entry(admin, entry_id, entry, text, language_id="l0")

    for name, count in [("one", 1), ("two", 2), ("eight", 8)]:
        slots = [{"name": f"s{at}", "kinds": ["word"], "agrees": True} for at in range(count)]
        text = " ".join(f"{{s{at}}}" for at in range(count))
        add(name, {"kind": "word", "opens": True, "answers": ["word"], "slots": slots}, text)
    add("nick", {"kind": "nickname"}, "nick")
    each(lambda number: add(f"w{number}", {"kind": "word"}, "w" * 500), range(ENTRIES - 4))
    call(admin, "PUT", "/entries/extra", {"kind": "word"}, status=[409])
    call(admin, "PUT", "/languages/extra", language(False), status=[409])


def make_friends():
    """Returns a child who has all the friends allowed, and those friends' tokens."""
    guardians = [enter("/join", f"guardian{at}") for at in range(FRIENDS // CHILDREN_EACH + 1)]

    def add(number):
        return add_child(guardians[number // CHILDREN_EACH], own="l1", fallback="l0")

    child, *friends, extra = each(add, range(FRIENDS + 2), workers=2)
    for friend in friends:
        befriend(child, friend)
    call(guardians[0], "PUT", f"/children/{child['id']}/friends/{extra['id']}", status=[409])
    call(guardians[0], "POST", "/children", new_child("l1", "l0"), status=[409])
    return signed_in(child), each(lambda friend: signed_in(friend)["token"], friends, workers=2)


def largest_message():
    """It has 40 entries, and is 8 deep."""
    words = [phrase(f"w{number}") for number in range(30)]
    groups = [phrase("eight", *words[at : at + 8]) for at in (0, 8, 16)]
    message = phrase("eight", *groups, *words[24:29])
    for _ in range(3):
        message = phrase("one", message)
    return phrase("two", phrase("one", message), phrase("one", words[29]))


MESSAGE = largest_message()
DRAFT = {**MESSAGE, "parts": [MESSAGE["parts"][0], phrase("one")]}  # It lacks only its last word.


def near_match(word):
    """The largest message has this shape, if it has that word."""
    return phrase("two", phrase("one", phrase("eight", phrase(f"w{word}"))))


def near_miss(number):
    """A combination that nearly matches the largest message, which is the most work to rule out."""
    return {"all_of": [near_match(100 + number)]}


def fill_queue(reader, friends):
    """Returns a page of replies. Each friend reports the first, and as many others as they may."""
    post = call(reader, "POST", "/posts", MESSAGE)["id"]
    path = f"/messages/{post}/replies"
    first, *rest = [call(reader, "POST", path, MESSAGE)["id"] for _ in range(PAGE)]

    def report(at):
        for reply in [first] + (rest * 2)[at % len(rest) :][: DAILY_REPORTS - 1]:
            call(friends[at], "POST", f"/messages/{reply}/reports")
        assert call(friends[at], "POST", f"/messages/{post}/reports") == {"queued": False}

    each(report, range(FRIENDS))
    return [first, *rest]


def fill_feed(friend):
    """Returns a page of posts. The first has a page of replies, and then an answer to each."""
    posts = each(lambda _: call(friend, "POST", "/posts", MESSAGE)["id"], range(PAGE))
    replies = each(lambda _: call(friend, "POST", f"/messages/{posts[0]}/replies", MESSAGE), range(PAGE))
    each(lambda reply: call(friend, "POST", f"/messages/{reply['id']}/replies", MESSAGE), replies)
    return posts


def check_editing(admin):
    timed(admin, "PUT", "/languages/l0", language(True))

    # No entry can hold a nickname, and it takes a look at them all to know that.
    impossible = phrase("eight", *[phrase("eight", *[phrase("nick")] * 8)] * 4)
    timed(admin, "POST", "/retired", {"all_of": [impossible] * 8}, status=[422])


def check_sending(reader, post):
    timed(reader, "POST", "/posts", MESSAGE)
    timed(reader, "POST", f"/messages/{post}/replies", MESSAGE)
    call(reader, "POST", "/posts", '{"entry":"one","parts":[' * 2000 + "]}" * 2000, status=[400])


def check_reading(child, post):
    """The child reads their feed and a conversation, and their guardian reads along."""
    feeds = []
    for token, prefix in [(child["token"], ""), (child["guardian"], f"/children/{child['id']}")]:
        feeds.append(timed(token, "GET", f"{prefix}/feed?limit={PAGE}")["messages"])
        check_conversation(token, f"{prefix}/posts/{post}/replies")
    assert [shown["text"] for shown in feeds[0]] == [" ".join(["w" * 500] * 30)] * PAGE
    assert feeds[1] == feeds[0]


def check_conversation(token, path):
    """Reads two pages. Each reply in the second quotes a different message from the first."""
    first = timed(token, "GET", f"{path}?limit={PAGE}")
    second = timed(token, "GET", f"{path}?limit={PAGE}&from={first['next']}")["messages"]
    quoted = {
        shown["id"]: {field: shown[field] for field in ["author", "nickname", "language", "text"]}
        for shown in first["messages"]
    }
    assert len(first["messages"]) == len(quoted) == PAGE
    assert {shown["reply_to"]: shown["answers"] for shown in second} == quoted


def check_choices(reader, post):
    assert len(timed(reader, "POST", f"/choices?limit={PAGE}", {"draft": DRAFT})["choices"]) == PAGE
    timed(reader, "POST", f"/messages/{post}/choices", {})
    timed(reader, "POST", "/nickname-choices/l0", {})


def check_lists(admin, child):
    assert len(timed(child["token"], "GET", "/friends")["friends"]) == FRIENDS
    timed(child["guardian"], "GET", "/children")
    timed(child["guardian"], "GET", f"/children/{child['id']}/friends?limit={PAGE}")
    for path in ["/entries", "/retired", "/moderation/messages/l0"]:
        timed(admin, "GET", f"{path}?limit={PAGE}")


def check_queue(admin, reported):
    queue = timed(admin, "GET", f"/moderation/reports/l0?limit={PAGE}")["messages"]
    assert [row["id"] for row in queue] == reported and queue[0]["reports"] == FRIENDS
    assert sum(row["reports"] for row in queue) == FRIENDS * DAILY_REPORTS
    assert all(row["answers"]["phrase"] == MESSAGE for row in queue)
    timed(admin, "DELETE", f"/messages/{reported[0]}/reports")


def check_reporting(child, post, other_post):
    timed(child["token"], "POST", f"/messages/{post}/reports")
    timed(child["guardian"], "POST", f"/children/{child['id']}/messages/{other_post}/reports")


def check_last_retirement(admin, reader):
    """The last combination that there's room for hides every message."""
    call(admin, "POST", "/retired", {"all_of": [phrase("one", phrase("w28"))]})
    call(admin, "POST", "/retired", near_miss(RETIRED), status=[409])
    assert timed(reader, "GET", f"/feed?limit={PAGE}")["messages"] == []
    assert timed(admin, "GET", f"/moderation/reports/l0?limit={PAGE}")["messages"] == []


def retire_exchanges(admin):
    """Replaces what's retired with exchanges, which match but for the end of their `answering`."""
    while page := call(admin, "GET", f"/retired?limit={PAGE}")["retired"]:
        each(lambda row: call(admin, "DELETE", f"/retired/{row['id']}"), page)

    def exchange(number):
        return {"all_of": [near_match(0)], "answering": [near_match(100 + number)]}

    each(lambda number: call(admin, "POST", "/retired", exchange(number)), range(RETIRED))
    call(admin, "POST", "/retired", exchange(RETIRED), status=[409])


def check_exchanges(admin, reader, post):
    print("With exchanges:")
    timed(reader, "GET", f"/feed?limit={PAGE}")
    check_conversation(reader, f"/posts/{post}/replies")
    assert len(timed(admin, "GET", f"/moderation/reports/l0?limit={PAGE}")["messages"]) == PAGE

    # The store ends this page early, for its size.
    listed = timed(admin, "GET", f"/moderation/messages/l0?limit={PAGE}")
    assert listed["next"] and {row["is_retired"] for row in listed["messages"]} == {False}
    timed(reader, "POST", f"/messages/{post}/replies", MESSAGE)
    offer = timed(reader, "POST", f"/messages/{post}/choices?limit={PAGE}", {"draft": DRAFT})
    assert len(offer["choices"]) == PAGE


def check_list_of_reports(child, post):
    """The child reports a page of replies, most of them over the limit, and the guardian reads it."""
    replies = call(child["token"], "GET", f"/posts/{post}/replies?limit={PAGE}")["messages"]
    for reply in replies:
        call(child["token"], "POST", f"/messages/{reply['id']}/reports")
        del reply["answers"]
    listed = timed(child["guardian"], "GET", f"/children/{child['id']}/reports?limit={PAGE}")["reports"]
    assert len(listed) == PAGE and [row["message"] for row in listed] == replies[::-1]


def check_longest_password(admin):
    timed(admin, "PUT", "/me/password", {"password": PASSWORD, "new_password": "xy" * 2048})


def main(server):
    admin = admin_with_both_duties()
    fill_phrasebook(admin)
    child, friends = make_friends()
    reader = child["token"]
    reported = fill_queue(reader, friends)
    posts = fill_feed(friends[0])
    each(lambda number: call(admin, "POST", "/retired", near_miss(number)), range(RETIRED - 1))
    check_editing(admin)
    check_sending(reader, posts[0])

    server.kill()
    server.start()
    check_reading(child, posts[0])
    check_choices(reader, posts[0])
    check_lists(admin, child)
    check_queue(admin, reported)
    check_reporting(child, posts[1], posts[2])
    check_last_retirement(admin, reader)

    retire_exchanges(admin)
    check_exchanges(admin, reader, posts[0])
    check_list_of_reports(child, posts[0])
    check_longest_password(admin)
    server.stop()


with Server() as running:
    main(running)
