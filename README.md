# Fan Club Phrase Chat

An HTTP chat service where children build messages from approved phrases, and each friend reads
them in their own language, with word order, number and respectful address adjusted. Editors keep
the phrasebook, guardians approve friendships, and moderators retire unkind combinations.

## Running it

    stet build
    export ADMIN_NAME=admin ADMIN_PASSWORD='choose a long one'
    tmp/main &
    sleep 1; demo/demo.sh    # on a new server: loads a small phrasebook, and has two children talk

It listens on `HOST` and `PORT` (127.0.0.1:8080). Its data is held in memory and saved in the folder
`DATA` (data/). The demo's translations haven't been checked by a native speaker.

## The API

Bodies are JSON. `POST /join` and `POST /login` take `name` and `password`, and return a `token` to
send as `Authorization: Bearer TOKEN`. A write may have an `Idempotency-Key`. A list takes `?limit=`
(up to 100) and `?from=`, which is the last page's `next`. Read on until there's no `next`, since a
page can be short or even empty. A refusal is `{"error": CODE, "message": …}`.

| Who | Route | What it does |
|-|-|-|
| Admin | `PUT`, `DELETE /staff/:name/:duty` | Appoints or dismisses an `editor` or a `moderator` |
| Editor | `PUT /languages/:id` | Saves a language |
| | `PUT /entries/:id` | Saves a word or a pattern |
| | `PUT /entries/:id/wordings/:language` | Saves its `{"forms": […]}` in one language |
| | `PUT`, `DELETE /entries/:id/approval` | Approves it, or withdraws it and hides its messages |
| Moderator | `GET /moderation/messages/:language` | Lists all messages, without their authors |
| | `POST /retired`, `DELETE /retired/:id` | Retires a combination, or brings it back |
| Either | `GET /entries`, `GET /retired` | Lists those |
| Guardian | `POST /children` | Takes `{"password", "profile"}`, and returns the child's `id` and `login` name |
| | `GET /children`, `DELETE /children/:id` | Lists their children, or removes one |
| | `PUT /children/:id/profile`, `…/password` | Takes a profile, or `{"password"}` |
| | `PUT`, `DELETE /children/:id/friends/:friend` | Approves another child by id, or declines or ends the friendship |
| | `GET /children/:id/friends`, `…/requests` | Lists those whom they've approved, or who are waiting for them to |
| | `DELETE /me` | Takes `{"password"}`, and closes the account once it has no children |
| Child | `POST /choices`, `POST /messages/:id/choices` | Says what may come next in a post, or in a reply |
| | `POST /posts`, `POST /messages/:id/replies` | Sends a phrase |
| | `GET /feed`, `GET /posts/:id/replies` | Lists posts, newest first, or a conversation, oldest first |
| | `GET /friends`, `DELETE /friends/:friend` | Lists friends, or ends a friendship |
| Anyone signed in | `GET /languages`, `POST /nickname-choices/:language`, `POST /logout` | Lists languages, says what may come next in a nickname, or logs out |

[demo/phrasebook.json](demo/phrasebook.json) has examples of the first three of these:

- **A language** has `numbers`, which are rules such as `{"form": "one", "from": 0, "to": 1}`, with
  an optional `modulo`. The first that covers a count gives its form (`zero`, `one`, `two`, `few` or
  `many`), and otherwise it's `other`. `respect` is `"nobody"`, `"everybody"` or `{"older_by": 2}`,
  in years. `is_fallback` lets children have it as their fallback.
- **An entry** has a `kind`, and a pattern has `slots`, each with the `kinds` that it takes. The
  slots marked `agrees` share one number with their pattern, which comes from an entry's `count`, and
  is otherwise 1. An entry may be a post if it `opens`, a reply if it `answers` the kind of any
  entry in the message, and a nickname if its kind is `nickname`.
- **A form** is `{"text": "{animal} {count}"}`, which puts each slot once in the language's order.
  It may be just for one `number`, or one `address` (`familiar` or `respectful`).
- **A phrase** is `{"entry": "you-are", "parts": [{"entry": "lion"}]}`, with a part for each slot.
- **A profile** is `{"nickname": PHRASE, "born": 2018, "languages": {"own": "yo", "fallback": "en"}}`.
- **To assemble a phrase,** ask for choices with `{}`, and then with `{"draft": PHRASE}` as far as
  it has been filled from left to right. Each choice has an `entry` and a `label` to show. A
  finished draft gets its `text` instead.
- **A combination** is `{"all_of": [SHAPE, …]}`, and hides any message that has all of those shapes.
  A shape is written like a phrase, but a part that's `null` or left off stands for anything.

The limits are 100 languages, 10,000 entries, 5,000 retired combinations, 30 children for a guardian,
200 friends and 500 messages a day for a child, and 40 entries in a phrase, at most 8 deep.

## What's proved

- The text of a message, a nickname or a choice's label is made only of pieces of approved entries'
  wordings, all in one language. A message has a form for every one of its entries.
- A well-built message is rendered in the reader's own language if its entries have all their forms
  there. If it's rendered in another, that's their fallback. No request can leave a child with a
  fallback that can't say an approved entry.
- A child isn't shown a message or a nickname that has a retired combination, however deeply nested,
  and the search for one finds none that isn't there.
- A child is shown another's message only if each has been approved as the other's friend. For a
  reply, that goes for the authors of the post and of the answered message too.
- The check on a phrase that isn't too long accepts it just when it's well built and fits its place.
- Whatever the route, only an editor changes the phrasebook, only a moderator changes what's retired,
  only the admin appoints them, only a child's guardian edits their profile or approves a friend, and
  nobody sends a message as another child or edits one. These are also checked on every change.

The proofs trust the library's store and sign-in.

## What's only tested

- That the right form is picked for number and address, that the pieces are in order, and that a
  partly translated entry is used where it can be. These are compared with examples, and the first
  two with a plain model too.
- That the routes pass the right reader to the proved functions and send back only their answers,
  that friends do get to see a message, and that a badly built or retired phrase is refused and isn't
  offered.
- That a confirmed post survives crashes and disk faults, that a retirement and the end of a
  friendship survive a power loss, and that one family can't reach another's data.
- The limits. With all of them reached but the daily one, a page of 100 of the largest messages
  takes about a second (test/largest.py).
