# Reviews

## 2027-01-09, at 055cd31

I ran the built server over HTTP, with the demo's phrasebook, and found one bug.

### Bug: the admin can't close or appoint anyone whose name is an email address

**Input.** A stranger signs up by `POST /join` as `s0@example.com`, and adds a child. The admin sends
`DELETE /guardians/s0%40example.com`.

**The right answer** is 204, with the family's accounts closed. README.md says that anyone may sign up
"under any free name", and that the admin can close their accounts, which gives the room back.

**What it did.** It answered 404 `not_found`, and the stranger stayed signed in, though
`GET /guardians` lists that very name. `a@b`, `b@` and `Mum@home` did the same, and `@b` was closed.
Neither a restart nor a new admin helps.

- **So a stranger can stop the club, and the admin can't undo it.** With `STET_MEMORY=200M`, six
  strangers named `s0@example.com` to `s5@example.com` sent 48,292 posts. Another child's posts and
  reports then got 507. All six closings got 404, and posts still got 507 after 30 s. In the same run
  with the names `s0` to `s5`, the closings got 204, and posts worked again.
- **Honest staff meet it too.** After `ngozi@studio.ng` joins, `PUT /staff/ngozi@studio.ng/editor`
  should appoint her, and gets 404. So do `moderator`, and `DELETE` for both.

### For the owner to decide

README.md or NOTES.md allows each of these, but each could hurt a child. I saw them all.

1. **A sender's family can erase a report.** A child posts "you are a pig" and is reported, and their
   guardian removes them. The message leaves the queue before a moderator has seen it.
2. **That family can then ask again,** since a no is between two children. The guardian adds a new
   child, who is at once among the requests of the child who had said no. A guardian who takes a
   request back before it's declined also avoids a no: the decline gets 404.
3. **Ending a friendship first rules out reporting.** A guardian who cuts off an unkind child, and
   then reports the message, gets 404.
4. **The 21st report in a day hides nothing.** It gets 429, and the message stays in the feed, while
   one friend may send 500. A full server refuses a report too, with 507, and a guardian's change of
   a child's password, with 503.
5. **No moderator sees a nickname.** "brave big pig" can't be reported, and isn't in the queue beside
   that child's reported message, so it can only be retired by guessing.
6. **A moderator may not read what the child read.** The queue had "kìnnìún ni ọ́" for a post that an
   older child reads as "kìnnìún ni yín". With a withdrawn entry, it has the `phrase` and no text.
7. **A retired combination can be sent in halves.** With `you-are(big)` and `dancing` retired
   together, one post with both got 422, and the two as separate posts got 201.
8. **An adult can write as a child.** Nothing checks a guardian, who chooses their child's password.
   I made every child here that way. README.md warns only that a friend's guardian can read.

### What else I tried, and found right

- **Quotes:** the ticket's first three cases, and a quoted message that's reported and dismissed,
  withdrawn, under a retired exchange, or an answer to a stranger or to a closed family.
- **Strangers:** 12,000 of their replies under a friend's post changed neither a page nor its `next`.
  Answering or reporting one, or asking for its choices, got 404.
- **Grammar:** rules with `modulo`, counts of 0 and 1,000,000, a missing form that makes a whole
  message fall back, and quotation marks and a line break in a wording.
- **Odd input:** about 45 names, ids and cursors that are huge or badly encoded, misspelled and
  repeated fields, and messages, nicknames and exchanges that are 8 deep. Nothing panicked.
- **Repeats and races:** idempotency keys on posts, children and passwords. Callers who raced for the
  limits got just 500 messages, 20 reports and 30 children.
- **Restarts:** a kill among eight writers lost none of 1,642 confirmed posts, and a family that was
  closed just before a kill stayed gone.
- **Speed:** with 4,900 combinations that all nearly match, 100 long replies with quotes took 0.8 s.
  With 5,000 of the largest exchanges, built to be slow from one word nested six deep, a feed took
  11 s and 100 replies got 504 at 30 s. No real moderator would make those, so I don't call it a bug.
