# Fan Club Phrase Chat

This is an HTTP chat service in which young fans of a cartoon studio talk across languages without
typing any text. A child builds a message from approved phrases, and each friend reads it in their
own language, with the word order, number and respectful address adjusted.

Editors keep the phrasebook. Guardians approve friendships and read along. Families report unkind
messages, and moderators retire unkind combinations of words, which hides them wherever they appear.
An admin appoints the editors and moderators.

## Running it

These commands build the server, start it with an admin's account, and run a demo, which needs a new
server, curl and jq. The demo loads a small phrasebook, signs up two guardians, and makes their
children friends. Léo then posts, and Ade reads.

```sh
stet build
export ADMIN_NAME=admin ADMIN_PASSWORD='choose a long one'
tmp/main > server.log 2>&1 &
sleep 1
demo/demo.sh
```

The demo prints this. Its translations haven't been checked by a native speaker.

```text
Léo posts in French:
  [fr] comment vas-tu ?
  [fr] deux chats dansent
  [fr] tu es un dragon
  [fr] à mon avis, tu es un cochon
Ade, who is older, reads in Yoruba, which has no word for a dragon yet:
  [yo] ṣé ẹ wà dáadáa?
  [yo] ológbò méjì ń jó
  [en] you are a dragon
  [yo] mo rò pé ẹlẹ́dẹ̀ ni yín
A moderator retires "you are a pig", and Ade now reads:
  [yo] ṣé ẹ wà dáadáa?
  [yo] ológbò méjì ń jó
  [en] you are a dragon
```

To go on by hand, log both children in, have Léo post "you are a lion", and read Ade's newest post.

```sh
url=http://127.0.0.1:8080
token() { curl -s $url/login --json "{\"name\": \"$1\", \"password\": \"$2\"}" | jq -r .token; }
child_of() {
  guardian=$(token "$1" 'a long password')
  curl -s $url/children --oauth2-bearer "$guardian" | jq -r '.children[0].login'
}
leo=$(token "$(child_of claire)" 'mango and pepper')
ade=$(token "$(child_of funke)" 'mango and pepper')

curl -s $url/posts --oauth2-bearer "$leo" -o /dev/null \
  --json '{"entry": "you-are", "parts": [{"entry": "lion"}]}'
curl -s $url/feed --oauth2-bearer "$ade" | jq -c '.messages[0] | {nickname, language, text}'
```

```text
{"nickname":"ológbò onígboyà","language":"yo","text":"kìnnìún ni yín"}
```

The server listens on `HOST` and `PORT`, which are 127.0.0.1 and 8080 unless you set them. It holds
its data in memory, and saves it in the folder that `DATA` names, or else in data/. `ADMIN_PASSWORD`
is only used when that admin is first added, and a restart with a new `ADMIN_NAME` adds another.

## Using it safely

Anyone may sign up as a guardian, under any free name. **A name proves nothing,** since it can be
made to look like another, and nobody checks an email address. So a guardian should approve only an
id that the other family gave them, and the admin should ask someone which name they joined under
before appointing them. **A friend's guardian can read what your child sends,** just as that friend
can.

If someone has learned your password, change it. **That doesn't undo what they did,** so check your
children and their friends, and give each child a new password too.

Strangers can fill the server's memory, and then posts get 507. The admin can still list the
guardians by their number of messages and close their accounts, which gives the room back with no
restart. A stranger can sign up again, even under the same name. If the server is so full that it
refuses the admin too, as after a restart with less memory, restart it with more `STET_MEMORY`.

## The API

Bodies are JSON. `POST /join` and `POST /login` take `name` and `password`, and return a `token` to
send as `Authorization: Bearer TOKEN`. A write may have an `Idempotency-Key`. A refusal is
`{"error": CODE, "message": …}`.

`GET /friends`, `/languages`, `/children` and `/guardians` aren't paged, and ignore `?limit=`. Every
other list takes `?limit=` (from 1 to 100) and `?from=`, which is the last page's `next`. Read on
until there's no `next`, since a page can be short or even empty, though in the moderators' queue
only the last can.

| Who | Route | What it does |
|-|-|-|
| Admin | `PUT`, `DELETE /staff/:name/:duty` | Appoints or dismisses an `editor` or a `moderator` |
| | `GET /guardians` | Lists the `name`, `children` and stored `messages` of the 100 guardians whose children have the most messages, in one page |
| | `DELETE /guardians/:name` | Closes a guardian's account and their children's, unless it's an admin's |
| Editor | `PUT /languages/:id` | Saves a language |
| | `PUT /entries/:id` | Saves a word or a pattern |
| | `PUT /entries/:id/wordings/:language` | Saves its `{"forms": […]}` in one language |
| | `PUT`, `DELETE /entries/:id/approval` | Approves it, or withdraws it and hides its messages |
| Moderator | `GET /moderation/messages/:language` | Lists all messages, without their authors |
| | `GET /moderation/reports/:language` | Lists the messages that have open reports and aren't retired, oldest first. Each has its `id`, its number of `reports`, and what it `answers`, but not who sent or reported it |
| | `DELETE /messages/:id/reports` | Dismisses a message's open reports. It stays hidden from the children who made them |
| | `POST /retired`, `DELETE /retired/:id` | Retires a combination, or brings it back |
| Either | `GET /entries`, `GET /retired` | Lists those |
| Guardian | `POST /children` | Takes `{"password", "profile"}`, and returns the child's `id` and `login` name |
| | `GET /children`, `DELETE /children/:id` | Lists their children, or removes one |
| | `PUT /children/:id/profile`, `…/password` | Takes a profile, or `{"password"}` |
| | `PUT`, `DELETE /children/:id/friends/:friend` | Approves another child by id, or declines or ends the friendship, which keeps that child out of their requests |
| | `GET /children/:id/friends`, `…/requests` | Lists those whom they've approved, or who are waiting for them to |
| | `GET /children/:id/feed`, `…/posts/:post/replies` | Reads just what that child would |
| | `POST /children/:id/messages/:message/reports` | Reports a message for that child, just as they would |
| | `GET /children/:id/reports` | Lists that child's `reports`, newest first, even once they're dismissed |
| | `DELETE /me` | Takes `{"password"}`, and closes the account once it has no children, unless it's the only admin's |
| Child | `POST /choices`, `POST /messages/:id/choices` | Says what may come next in a post, or in a reply |
| | `POST /posts`, `POST /messages/:id/replies` | Sends a phrase |
| | `GET /feed`, `GET /posts/:id/replies` | Lists posts, newest first, or a conversation, oldest first, in which a reply quotes what it `answers` |
| | `POST /messages/:id/reports` | Reports another child's message, and is never shown it again. After 20 in 24 hours it gets 200 `{"queued": false}` and not 204, and no moderator sees the report |
| | `GET /friends`, `DELETE /friends/:friend` | Lists friends, or ends a friendship |
| Any adult | `PUT /me/password` | Takes `{"password", "new_password"}`, ends all of their sessions, and returns a new `token`. Their children's passwords and sessions stay |
| Anyone signed in | `GET /languages`, `POST /nickname-choices/:language`, `POST /logout` | Lists languages, says what may come next in a nickname, or logs out |

[demo/phrasebook.json](demo/phrasebook.json) has examples of the first three of these:

- **A language** has `numbers`, which are rules such as `{"form": "one", "from": 0, "to": 1}`, with
  an optional `modulo`. The first that covers a count gives its form (`zero`, `one`, `two`, `few` or
  `many`), and otherwise it's `other`. `respect` is `"nobody"`, `"everybody"` or `{"older_by": 2}`,
  in years. `is_fallback` lets children have it as their fallback.
- **An entry** has a `kind`, and a pattern has `slots`, each with the `kinds` that it takes. The
  slots marked `agrees` share one number with their pattern, which comes from an entry's `count`,
  and is otherwise 1. An entry may be a post if it `opens`, a reply if it `answers` the kind of any
  entry in the message, and a nickname if its kind is `nickname`.
- **A form** is `{"text": "{animal} {count}"}`, which puts each slot once in the language's order.
  It may be just for one `number`, or one `address` (`familiar` or `respectful`).
- **A phrase** is `{"entry": "you-are", "parts": [{"entry": "lion"}]}`, with a part for each slot.
- **A profile** is `{"nickname": PHRASE, "born": 2018, "languages": {"own": "yo", "fallback":
  "en"}}`. A new `born` has to be this year or one of the 18 before it.
- **To assemble a phrase,** ask for choices with `{}`, and then with `{"draft": PHRASE}` as far as
  it has been filled from left to right. Each choice has an `entry` and a `label` to show. A
  finished draft gets its `text` instead.
- **A combination** is `{"all_of": [SHAPE, …]}`, and hides any message that has all of those shapes.
  A shape is written like a phrase, but a part that's `null` or left off stands for anything.
  The parts go in the order of the entry's slots, and one that can't be within its slot is refused.
  With `"answering": [SHAPE, …]` too, it's an exchange, and hides only a reply that directly answers
  a message which has all of those.
- **A reply's `answers`** quotes the message that it directly answers, with that message's `author`,
  `nickname`, `language` and `text`, as this child would read it. Its language may differ from the
  reply's. **It's left out if the child isn't shown that message,** as when they've reported it or
  it's retired, and the reply keeps its `reply_to`.
- **A report,** in a guardian's list, has the sender's id as `author`, `reported_at` and `message`.
  That's the post or reply as the child would be shown it now if they had reported nothing, with no
  quote. **It's left out if they wouldn't be shown it even so,** as when it or its post is retired,
  or the friendship has ended. So a guardian should read it before they end one.

## Limits

There can be 100 languages, 10,000 entries and 5,000 retired combinations. A guardian can have 30
children. A child can have 200 friends, and can send 500 messages and queue 20 reports in 24 hours.
A phrase can have 40 entries, nested at most 8 deep.

There are also limits to what the service protects against:
- Removing a sender erases the reports of their messages, and that family can ask again with a new
  child, since a family says no to just one child at a time.
- A family has to report a message before it ends the friendship.
- Moderators see no nickname, and only the familiar form, unless a language respects everybody.
- A moderator may also be a guardian, and can then learn who sent a queued message that their own
  child is shown, by finding its id as they read along.
- What's retired can still be sent in two messages, or in two steps of a conversation.
- Nothing checks that a child is a child, and a friend's guardian can work out a year of birth.
- Friends can have the same nickname, so an app should tell them apart by id.
- A full server can refuse logins and reports too, and strangers who have no child are in no list.
- One admin can't close another's account.
- After many wrong old passwords, a change of password gets 429 for a while, even with the right
  one.

## What's proved and what's only tested

`stet prove` shows that what's called proved here holds for every input, and `stet test --scripts`
tries the rest on examples. The proofs trust the library's store and sign-in, and say nothing of a
request that panics. For every route, it's only tested that it accepts a valid request, saves just
what was asked for, picks the right reader and languages, and turns its answer into JSON.

A claim could misstate a rule, so the tests also compare rendering and hiding with plain models
(src/reading.tests), and the whole server with a plain model of a club (src/club_model.tests).

### Every word is the editors', and a message is whole in one language
- **Proved:** A message, a nickname or a choice's label is in the reader's own language if that has
  the forms that it needs, and is otherwise whole in their fallback. Its text is exactly the
  approved forms for the right count and address, with each part in its slot. Every child's fallback
  can say every approved entry, so no well-built message of those is hidden for want of a
  translation. A saved wording is what the editor sent, with at most one form for each number and
  address.
- **Checked as a wording is saved:** It places each slot once, which those proofs rely on.
- **Only tested:** Every route that shows words uses a fallback, for moderators and guardians too,
  and a draft addresses the right child.

### A child is shown only what's from friends, and nothing retired or reported
- **Proved:** A child is shown a post just when it's their own or a friend's, they haven't reported
  it, it has no retired combination at any depth, and one of their languages can say it. A reply
  also needs its post to be shown, and has to answer their own or a friend's message without making
  a retired exchange. Feeds and conversations have nothing else, each message's author, nickname,
  time and `reply_to` are right, and a retired nickname is left out. A reply has a quote just when
  the child is shown the message that it answers, in the words that they'd read. Only a child's own
  guardian passes the check for reading along.
- **Only tested:** Pages are complete and in order, and quotes change neither. A quote has only its
  four fields, and the feed has none. A combination is saved as the moderator sent it, and is
  refused if a part can't be within its slot.

### A family learns nothing about strangers
- **Proved:** What's shown or quoted of one message, and a refusal to open it, don't depend on a
  stranger's messages or profile, or on another child's report. In a guardian's lists, a child whose
  own guardian hasn't approved has only an id.
- **Only tested:** No whole page or other response depends on those either, in scenes that are
  played with the secret and without, and one family can't reach another's data. Nothing checks how
  long a response takes.

### A message has to be well built, and fit the conversation
- **Proved:** The check on a phrase accepts it just when it's within the limits, is well built, fits
  its place and isn't retired. Whatever the route, a new message or nickname passes that check, and
  a reply answers a message that its author is shown, under a post that they're shown. Each choice
  that's offered makes a draft that passes too, and a draft gets its text just when it's finished.
- **Only tested:** Every such choice is offered.

### A friendship takes both guardians, and a no stands
- **Proved:** Only a child's guardian approves a friend. Short of a child's removal, only the two
  families end a friendship, and then both approvals go. A guardian can end or decline one just when
  the other child exists and one family has approved. When a family declines another family's child
  or ends their friendship, its no is saved. Nobody else can say no for it, and a no stands until
  its own guardian approves or either child is removed. Until then, the child who was turned down
  isn't among the other's requests.
- **Only tested:** The route acts on the two children who were named, and the lists of friends,
  requests and children are right. An approval lifts a no, taking one back doesn't make one, the
  other family isn't shown it, and it can be said on a full server.

### A report hides a message for good
- **Proved:** The check on a report accepts it just when the message is another child's, and the
  child is shown it and its post. It's then hidden from them, however many they've made. Only that
  child or their guardian makes it. It stays until either child is removed, and only a moderator's
  dismissal changes it, so one that wasn't queued is never open. Only the guardian can list it, with
  the right sender and time, and with its words just when the child would be shown them had they
  reported nothing. In the queue, a page that has a `next` is full, and the test for retired
  messages finds just those.
- **Checked on every call:** Each report in a guardian's list is that child's.
- **Only tested:** A report is saved for the message that was named, is queued only within the daily
  limit, and is dropped at once when either child is removed. A dismissal closes all of a message's
  open reports, even on a full server. The guardian's list and the moderators' lists are right and
  whole, and the queue names no child.

### Each change is made only by those who may make it
- **Proved:** Only the admin appoints staff, only an editor changes the phrasebook, and only a
  moderator changes what's retired. An entry is never deleted, and keeps its kind, slots and count.
  Only a child's guardian edits their profile, a new year of birth is the current year (UTC) or one
  of the 18 before it, and only that guardian or an admin removes the child. A message is sent only
  from its author's account, which their guardian can sign in to, and nobody edits one.
- **Checked on every change, but not proved:** An admin removes a child only along with their whole
  family.
- **Only tested:** Only a child's own guardian changes their password, which every rule about what a
  child reads or sends relies on. Only moderators read the queue and the list of all messages, which
  the proofs about what a child is shown leave out. Only an adult changes their own password, which
  ends the old one and every earlier session, despite races and crashes. Only an admin lists the
  guardians and closes another's account, any name can be appointed, dismissed and closed, and the
  only admin can't leave.

### Nothing that's confirmed is lost, and the limits hold
Apart from a phrase's limits, all of this is only tested.
- A confirmed post, report or dismissal survives crashes and disk faults, and the other changes in
  the club's model survive a power loss.
- A full server gets its room back when the admin closes the strangers' accounts (test/flood.py).
- With every limit reached but the daily messages, and with small combinations, a page of 100 of the
  largest replies takes about a second (test/largest.py). By hand, it took 7 s when all 5,000 were
  the largest exchanges, and got 504 after 30 s when they were built to be slow.
- Behind 10,000 reported posts that 5,000 small combinations hide, the queue's first page takes
  about 50 ms, or 2 s if every combination nearly matches (test/clogged.py). By hand, posts of 35
  entries made that 6 s, and 22 s when the combinations were among the largest too.
