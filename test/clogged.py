#!/usr/bin/env python3
"""Hides 10,000 reported posts with 5,000 combinations, and times the queue's first page."""
import time

from harness import (
    Server, add_child, add_entry, admin_with_both_duties, befriend, call, each, enter, language,
    phrase, signed_in,
)

POSTS, RETIRED, DAILY_POSTS, DAILY_REPORTS = 10_000, 5_000, 500, 20


def you_are(word):
    return phrase("you-are", phrase(word))


def fill_phrasebook(admin):
    call(admin, "PUT", "/languages/en", language(is_fallback=True))

    def add(entry_id, kind="word", slots=()):
        entry = {"kind": kind, "opens": True, "slots": [{"name": it, "kinds": ["word"]} for it in slots]}
        add_entry(admin, entry_id, entry, " ".join([entry_id, *(f"{{{it}}}" for it in slots)]))

    add("nick", "nickname")
    add("you-are", slots=["a"])
    add("and", slots=["a", "b"])
    each(add, ["pig", "lion", *(f"w{number}" for number in range(RETIRED))])


def send_and_report(name, messages):
    """A child posts these, and has as many friends as it takes to queue a report of each."""
    guardian = enter("/join", name)
    author = signed_in(add_child(guardian))
    ids = [call(author["token"], "POST", "/posts", message)["id"] for message in messages]
    for at in range(0, len(ids), DAILY_REPORTS):
        friend = add_child(guardian)
        befriend(author, friend)
        for post in ids[at : at + DAILY_REPORTS]:
            assert call(guardian, "POST", f"/children/{friend['id']}/messages/{post}/reports") is None
    return ids


def check():
    admin = admin_with_both_duties()
    fill_phrasebook(admin)
    unkind = [phrase("and", you_are("pig"), you_are(f"w{at % RETIRED}")) for at in range(POSTS)]
    starts = range(0, POSTS, DAILY_POSTS)
    each(lambda at: send_and_report(f"guardian{at}", unkind[at : at + DAILY_POSTS]), starts, workers=4)
    new = send_and_report("last", [you_are("lion")])

    def retire(shape):
        return call(admin, "POST", "/retired", {"all_of": [shape]})["id"]

    def check_first_page(what):
        began = time.monotonic()
        page = call(admin, "GET", "/moderation/reports/en")
        took = time.monotonic() - began
        print(f"{took * 1000:6.0f} ms  {what}")
        assert [row["id"] for row in page["messages"]] == new and "next" not in page, page
        assert took < 10, "the first page took too long"

    ids = each(retire, [you_are(f"w{number}") for number in range(RETIRED)])
    check_first_page("each combination hides two posts")
    each(lambda retirement: call(admin, "DELETE", f"/retired/{retirement}"), ids)

    # Every post has all of these entries, so no post can be ruled out by what it lacks.
    each(retire, [phrase("and", you_are("pig"), you_are("pig"))] * (RETIRED - 1))
    retire(you_are("pig"))
    check_first_page("only the last combination hides any, and the rest nearly do")


with Server():
    check()
