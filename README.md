# Fan Club Phrase Chat

An HTTP chat service where children build messages from approved phrases, and each friend reads
them in their own language, with word order, number and respectful address adjusted. Editors keep
the phrasebook, guardians approve friendships and read along, families report messages, and
moderators retire unkind combinations.

## Running it

    stet build
    export ADMIN_NAME=admin ADMIN_PASSWORD='choose a long one'
    tmp/main &
    sleep 1; demo/demo.sh    # on a new server: loads a small phrasebook, and has two children talk

It listens on `HOST` and `PORT` (127.0.0.1:8080). Its data is held in memory and saved in the folder
`DATA` (data/). The demo's translations haven't been checked by a native speaker.

## Strangers

Anyone may sign up as a guardian, under any free name. **A name proves nothing,** and can be made to
look just like another. Approve only an id that the other family gave you. **A friend's guardian can
read what your child sends,** just as that friend can.

A name may be an email address, but nobody checks that it's theirs. So **before you appoint someone,
ask them which name they joined under.**

If someone has learned your password, change it. **That doesn't undo what they did,** so check your
children and their friends, and give each child a new password too.

Strangers can also fill the server's memory, and then posts get 507. The admin can still list the
guardians by their number of messages, and close their accounts, which gives the room back with no
restart. **A stranger can sign up again,** even under the same name. If the server is so full that
it refuses the admin too, as after a restart with less memory, restart it with more `STET_MEMORY`.

## Moderators who are guardians

A moderator may also be a guardian. The queue names nobody, but **such a moderator can learn who sent
a queued message that their own child is shown,** by finding its id as they read along.

## The API

Bodies are JSON. `POST /join` and `POST /login` take `name` and `password`, and return a `token` to
send as `Authorization: Bearer TOKEN`. A write may have an `Idempotency-Key`. A list takes `?limit=`
(up to 100) and `?from=`, which is the last page's `next`. Read on until there's no `next`, since a
page can be short or even empty, though in the moderators' queue only the last can. A refusal is
`{"error": CODE, "message": …}`.

| Who | Route | What it does |
|-|-|-|
| Admin | `PUT`, `DELETE /staff/:name/:duty` | Appoints or dismisses an `editor` or a `moderator` |
| | `GET /guardians` | Lists the `name`, `children` and stored `messages` of the 100 guardians whose children have the most messages, in one page |
| | `DELETE /guardians/:name` | Closes a guardian's account and their children's, unless it's an admin's |
| Editor | `PUT /languages/:id` | Saves a language |
| | `PUT /entries/:id` | Saves a word or a pattern |
| | `PUT /entries/:id/wordings/:language` | Saves its `{"forms": […]}` in one language |
| | `PUT`, `DELETE /entries/:id/approval` | Approves it, or withdraws it and hides its messages |
| Moderator | `GET /moderation/messages/:language` | Lists all messages, without their authors |
| | `GET /moderation/reports/:language` | Lists the messages that have open reports and aren't retired, oldest first. Each has its `id`, its number of `reports`, and what it `answers`, but not who sent or reported it |
| | `DELETE /messages/:id/reports` | Dismisses a message's open reports. It stays hidden from the children who made them |
| | `POST /retired`, `DELETE /retired/:id` | Retires a combination, or brings it back |
| Either | `GET /entries`, `GET /retired` | Lists those |
| Guardian | `POST /children` | Takes `{"password", "profile"}`, and returns the child's `id` and `login` name |
| | `GET /children`, `DELETE /children/:id` | Lists their children, or removes one |
| | `PUT /children/:id/profile`, `…/password` | Takes a profile, or `{"password"}` |
| | `PUT`, `DELETE /children/:id/friends/:friend` | Approves another child by id, or declines or ends the friendship, which keeps that child out of their requests |
| | `GET /children/:id/friends`, `…/requests` | Lists those whom they've approved, or who are waiting for them to |
| | `GET /children/:id/feed`, `…/posts/:post/replies` | Reads just what that child would |
| | `POST /children/:id/messages/:message/reports` | Reports a message for that child, just as they would |
| | `GET /children/:id/reports` | Lists that child's `reports`, newest first, even once they're dismissed |
| | `DELETE /me` | Takes `{"password"}`, and closes the account once it has no children, unless it's the only admin's |
| Child | `POST /choices`, `POST /messages/:id/choices` | Says what may come next in a post, or in a reply |
| | `POST /posts`, `POST /messages/:id/replies` | Sends a phrase |
| | `GET /feed`, `GET /posts/:id/replies` | Lists posts, newest first, or a conversation, oldest first, in which a reply quotes what it `answers` |
| | `POST /messages/:id/reports` | Reports another child's message, and is never shown it again. After 20 in 24 hours it gets 200 `{"queued": false}` and not 204, and no moderator sees the report |
| | `GET /friends`, `DELETE /friends/:friend` | Lists friends, or ends a friendship |
| Any adult | `PUT /me/password` | Takes `{"password", "new_password"}`, ends all of their sessions, and returns a new `token`. Their children's passwords and sessions stay |
| Anyone signed in | `GET /languages`, `POST /nickname-choices/:language`, `POST /logout` | Lists languages, says what may come next in a nickname, or logs out |

[demo/phrasebook.json](demo/phrasebook.json) has examples of the first three of these:

- **A language** has `numbers`, which are rules such as `{"form": "one", "from": 0, "to": 1}`, with
  an optional `modulo`. The first that covers a count gives its form (`zero`, `one`, `two`, `few` or
  `many`), and otherwise it's `other`. `respect` is `"nobody"`, `"everybody"` or `{"older_by": 2}`,
  in years. `is_fallback` lets children have it as their fallback.
- **An entry** has a `kind`, and a pattern has `slots`, each with the `kinds` that it takes. The
  slots marked `agrees` share one number with their pattern, which comes from an entry's `count`, and
  is otherwise 1. An entry may be a post if it `opens`, a reply if it `answers` the kind of any
  entry in the message, and a nickname if its kind is `nickname`.
- **A form** is `{"text": "{animal} {count}"}`, which puts each slot once in the language's order.
  It may be just for one `number`, or one `address` (`familiar` or `respectful`).
- **A phrase** is `{"entry": "you-are", "parts": [{"entry": "lion"}]}`, with a part for each slot.
- **A profile** is `{"nickname": PHRASE, "born": 2018, "languages": {"own": "yo", "fallback":
  "en"}}`. A new `born` has to be this year or one of the 18 before it.
- **To assemble a phrase,** ask for choices with `{}`, and then with `{"draft": PHRASE}` as far as
  it has been filled from left to right. Each choice has an `entry` and a `label` to show. A
  finished draft gets its `text` instead.
- **A combination** is `{"all_of": [SHAPE, …]}`, and hides any message that has all of those shapes.
  A shape is written like a phrase, but a part that's `null` or left off stands for anything.
  The parts go in the order of the entry's slots, and one that can't be within its slot is refused.
  With `"answering": [SHAPE, …]` too, it's an exchange, and hides only a reply that directly answers
  a message which has all of those.
- **A reply's `answers`** quotes the message that it directly answers, with that message's `author`,
  `nickname`, `language` and `text`, as this child would read it. Its language may differ from the
  reply's. **It's left out if the child isn't shown that message,** as when they've reported it or
  it's retired, and the reply keeps its `reply_to`.
- **A report,** in a guardian's list, has the sender's id as `author`, `reported_at` and `message`.
  That's the post or reply as the child would be shown it now if they had reported nothing, with no
  quote. **It's left out if they wouldn't be shown it even so,** as when it or its post is retired,
  or the friendship has ended. So a guardian should read it before they end one.

The limits are 100 languages, 10,000 entries, 5,000 retired combinations, 30 children for a guardian,
200 friends for a child, who may send 500 messages and queue 20 reports in 24 hours, and 40 entries
in a phrase, at most 8 deep.

## What's proved

**The words**
- A message or a nickname is in the reader's own language if that has the form that each of its
  entries needs, and is otherwise whole in their fallback. So is a choice's label.
- Its text is exactly those forms' text, in their order, with each part in its slot. Each form is an
  approved entry's, for the right count and address. In a reply to another child, "you" is that
  child, and otherwise it's the reader.
- A saved wording is the text that the editor sent, and has at most one form for each number and
  address.

**Who sees what**
- A child is shown a post just when it's their own or a friend's, they haven't reported it, it has
  no retired combination at any depth, and it can be said in one of their languages. Two children
  are friends when both guardians have approved.
- A reply has to pass the same test, and three more. The child is shown its post. The message that
  it answers is their own or a friend's. And the two don't make a retired exchange, at any depth in
  either.
- A message is shown with the right author, nickname, time and `reply_to`. A retired nickname is
  left out.
- Only a child's own guardian passes the check for reading along, and they read as that child.
- A well-built message of approved entries is never hidden for want of a translation.
- A feed has only posts that the child is shown, and a conversation only the replies that they're
  shown under its post. A conversation is refused just when its post isn't shown. That a page misses
  nothing is only tested.
- A reply in a conversation has a quote just when the child is shown the message that it directly
  answers. The quote has that message's author and nickname, and the very language and text that the
  child would read it in. That quotes change neither a page's replies nor their order is only tested.
- What's shown or quoted of one message, and the refusal to open or answer it, don't depend on
  whether a stranger has sent a message or on a stranger's profile. Nor do they depend on another
  child's report, or its dismissal. For whole pages, that's only tested.
- Only a child's own guardian can list their reports. Each has the right sender and time, and has
  its message just when the child would be shown it and its post had they reported nothing, with the
  words that they'd read. None of those is retired, or from a child who's no longer a friend. That
  each is that child's report is checked on every call, and that the list is whole and in order is
  only tested.
- In a guardian's lists, a child whose own guardian hasn't approved has only an id.
- A family says no to a child by declining their request or ending their friendship. While that no
  stands, the child who was turned down is never among the other child's requests.
- A guardian can end a friendship, or decline one, just when the other child exists and one family
  has approved. Then neither approval is left. That the route acts on the two children who were
  named is only tested.

**What may be said**
- The check on a phrase or a draft accepts it just when it's within the limits, is well built, fits
  as that post, reply or nickname, and isn't retired. A reply mustn't make a retired exchange either.
- Each choice that's offered makes a draft that passes that check, and a draft gets its text just
  when it's finished. That every such choice is offered is only tested.

**Reporting**
- The check on a report accepts it just when the message is another child's, and the child is shown
  it and its post. However many they've made, it's then hidden from them. A full server may still
  refuse to save it.
- A page of the queue that has a `next` is full. The test by which the queue leaves out retired
  messages finds just those that are retired. That its pages miss nothing is only tested.

**Whatever the route**
- A new message is a child's, and passes that check. A reply answers a message that its author is
  shown, under a post that they're shown. A new nickname passes the check too.
- A new report is of another child's message that the child is shown, under a post that they're
  shown.
- No child is left with a fallback that can't say an approved entry.
- Only the admin appoints staff, only an editor changes the phrasebook, and only a moderator changes
  what's retired. An entry is never deleted, and keeps its kind, slots and count.
- Only a child's guardian edits their profile or approves a friend, and only they or an admin remove
  the child. Short of that, only the two children and their guardians end a friendship, and then
  both approvals go, so one family can't bring it back.
- A new or changed year of birth is the current year (UTC), or one of the 18 before it.
- When a family declines another family's child or ends their friendship, its no is saved. Nobody
  else can say no for it, and a no stands until its own guardian approves or either child is removed.
- A message is sent only from its author's own account, and nobody edits one. A guardian sets their
  child's password, so they can sign in as that child.
- Only a child or their guardian makes that child's report. It stays until they or the message's
  author is removed, and the only change to it is a moderator's dismissal. So one that wasn't queued
  is never open.

The last six are also checked on every change.

**Where the proofs stop.** They trust the library's store and sign-in, and say nothing of a request
that panics. These are only tested:
- That only their own guardian can change a child's password. Every rule about what a child reads or
  sends relies on that.
- That only moderators can read the queue and the list of all messages. "Who sees what" is about
  what children and guardians get from their own routes.
- That a route accepts a valid request, and saves just what it asked for. So it's proved that a saved
  combination hides its messages, but not that it's saved as the moderator sent it.
- That a route which reads picks the right reader and languages, and turns the answer into JSON.

## What's only checked at run time

- That a wording places each of its entry's slots once is checked as it's saved. The proofs about
  words rely on that.
- That an admin removes a child only along with their guardian's account and all their siblings is
  checked on every change.

## What's only tested

- That pages are complete and in order. The whole server is compared with a plain model of a club
  (src/club_model.tests).
- That no reply to a child or their guardian, with its `next` and its refusals, depends on what a
  stranger has sent or on the profile of a child whose guardian hasn't approved. Each is one scene,
  played with the secret and without. Nothing checks how long a reply takes.
- That a quote's JSON has nothing but its four fields, and that the feed has no quotes.
- The lists of friends, requests and children, the choices that are offered, and who is addressed in
  a draft.
- That an approval lifts a no, that taking one back doesn't make one, that a no doesn't show in the
  other family's list, and that it can be said on a full server.
- That every route which shows words uses a fallback language, for moderators and guardians too.
- That a new combination is refused if one of its parts can't be within its slot.
- That a report is saved for the message that was named, and a dismissal closes all of its open ones.
  The queue, that it names no child, and `is_retired` in the moderator's list.
- Which reports are over the daily limit.
- That no other family can tell of a report from any reply, in one scene played with it and without.
- That removing a child at once drops their reports and those of their messages, and that a dismissal
  works on a full server (test/flood.py).
- That a confirmed post, report or dismissal survives crashes and disk faults, that the other changes
  in the club's model survive a power loss, and that one family can't reach another's data.
- The admin's list, that only an admin closes another guardian's account, that a closed family is
  signed out and left out of the moderator's list, and that a full server gets its room back
  (test/flood.py).
- That only an adult changes their own password, and that the old one and every earlier session then
  stop working, despite races, repeated requests and crashes.
- That any name which can join can be appointed, dismissed and closed.
- That the only admin can't leave, even if several try at once.
- The limits, other than a phrase's. With all of them reached but the daily messages, and with
  combinations of one or two small shapes, a page of 100 of the largest messages takes about a second
  with its quotes (test/largest.py). By hand, it took 7 s when all 5,000 were the largest exchanges,
  and each nearly matched. With exchanges that were built to be slow, it got 504 after 30 s.
- The queue's speed. Behind 10,000 reported posts that 5,000 small combinations hide, its first page
  takes about 50 ms, or 2 s if every combination nearly matches every post (test/clogged.py). By
  hand, posts of 35 entries made that 6 s, and 22 s when the combinations were among the largest too.

A claim could misstate a rule, so rendering and hiding are also compared with plain models, on the
demo's phrasebook and on generated ones (src/reading.tests).
