# Reviews

## 2027-01-09, at 055cd31

I ran the built server over HTTP, with the demo's phrasebook, and found one bug.

### Bug: the admin can't close or appoint anyone whose name is an email address

**Input.** A stranger signs up by `POST /join` as `s0@example.com`, and adds a child. The admin sends
`DELETE /guardians/s0%40example.com`.

**The right answer** is 204, with the family's accounts closed. README.md says that anyone may sign up
"under any free name", and that the admin can close their accounts, which gives the room back.

**What it did.** It answered 404 `not_found`, and the stranger stayed signed in, though
`GET /guardians` lists that very name. `a@b`, `b@` and `Mum@home` did the same, and `@b` was closed.
Neither a restart nor a new admin helps.

- **So a stranger can stop the club, and the admin can't undo it.** With `STET_MEMORY=200M`, six
  strangers named `s0@example.com` to `s5@example.com` sent 48,292 posts. Another child's posts and
  reports then got 507. All six closings got 404, and posts still got 507 after 30 s. In the same run
  with the names `s0` to `s5`, the closings got 204, and posts worked again.
- **Honest staff meet it too.** After `ngozi@studio.ng` joins, `PUT /staff/ngozi@studio.ng/editor`
  should appoint her, and gets 404. So do `moderator`, and `DELETE` for both.

### For the owner to decide

README.md or NOTES.md allows each of these, but each could hurt a child. I saw them all.

1. **A sender's family can erase a report.** A child posts "you are a pig" and is reported, and their
   guardian removes them. The message leaves the queue before a moderator has seen it.
2. **That family can then ask again,** since a no is between two children. The guardian adds a new
   child, who is at once among the requests of the child who had said no. A guardian who takes a
   request back before it's declined also avoids a no: the decline gets 404.
3. **Ending a friendship first rules out reporting.** A guardian who cuts off an unkind child, and
   then reports the message, gets 404.
4. **The 21st report in a day hides nothing.** It gets 429, and the message stays in the feed, while
   one friend may send 500. A full server refuses a report too, with 507, and a guardian's change of
   a child's password, with 503.
5. **No moderator sees a nickname.** "brave big pig" can't be reported, and isn't in the queue beside
   that child's reported message, so it can only be retired by guessing.
6. **A moderator may not read what the child read.** The queue had "kìnnìún ni ọ́" for a post that an
   older child reads as "kìnnìún ni yín". With a withdrawn entry, it has the `phrase` and no text.
7. **A retired combination can be sent in halves.** With `you-are(big)` and `dancing` retired
   together, one post with both got 422, and the two as separate posts got 201.
8. **An adult can write as a child.** Nothing checks a guardian, who chooses their child's password.
   I made every child here that way. README.md warns only that a friend's guardian can read.

### What else I tried, and found right

- **Quotes:** the ticket's first three cases, and a quoted message that's reported and dismissed,
  withdrawn, under a retired exchange, or an answer to a stranger or to a closed family.
- **Strangers:** 12,000 of their replies under a friend's post changed neither a page nor its `next`.
  Answering or reporting one, or asking for its choices, got 404.
- **Grammar:** rules with `modulo`, counts of 0 and 1,000,000, a missing form that makes a whole
  message fall back, and quotation marks and a line break in a wording.
- **Odd input:** about 45 names, ids and cursors that are huge or badly encoded, misspelled and
  repeated fields, and messages, nicknames and exchanges that are 8 deep. Nothing panicked.
- **Repeats and races:** idempotency keys on posts, children and passwords. Callers who raced for the
  limits got just 500 messages, 20 reports and 30 children.
- **Restarts:** a kill among eight writers lost none of 1,642 confirmed posts, and a family that was
  closed just before a kill stayed gone.
- **Speed:** with 4,900 combinations that all nearly match, 100 long replies with quotes took 0.8 s.
  With 5,000 of the largest exchanges, built to be slow from one word nested six deep, a feed took
  11 s and 100 replies got 504 at 30 s. No real moderator would make those, so I don't call it a bug.

## 2027-01-09, second review, at c48b10e

I ran the built server over HTTP, looked where the review above didn't, and found no new bug. The
code hasn't changed, so that review's bug is still open.

README.md has one harmless slip. It says that a list takes `?limit=`, but `GET /friends?limit=1` and
`GET /languages?limit=1` return the whole list.

### For the owner to decide

The documents allow each of these, but each could hurt a user. I saw them all, and the numbers go on
from the list above.

9. **One friend can pass for another.** A child knows a sender only by nickname. When B's guardian
   gave B the nickname of A, C's two friends were both "brave lion", and B's earlier "you are a pig"
   looked just like a post of A's.
10. **A guardian can't read what upset their child.** Once the child reports a post or ends the
    friendship, it's gone for the guardian too, and no route says that there was a report.
11. **An adult can't change their password.** There's no route for it, and logging out ends just one
    session, so a thief keeps the family until its children are removed. A new `ADMIN_PASSWORD` is
    ignored, and a second admin gets 403 for closing the first, so a stolen admin's account stays.
12. **A retired exchange can be sent in two steps.** With `you-are(pig)` retired as an answer to
    `you-are(cat)`, B's direct answer got 422. B answered `you-are(lion)`, and then answered that with
    `you-are(pig)`, which got 201. The post's author read it in their own conversation.
13. **Strangers can fill the server and be in no list.** With `STET_MEMORY=200M`, 30 of them saved a
    profile 528,000 times with new idempotency keys, in under three minutes, and removed their
    children. Signing up, adding a child and changing a child's password then got 503, though posts
    worked. NOTES.md says that they can be closed by name, but neither `GET /guardians` nor the log
    has their names. A restart cleared it in that run.
14. **Strangers can keep families from signing in.** After they had filled that server with posts,
    about 21,000 logins of their 2,100 children made a guardian's and a child's login get 507.
    README.md warns only of posts. The admin could sign in, and closing the strangers cured it.
15. **Reports that were dealt with clog the queue.** After one retirement hid 60 reported posts, the
    first page was empty, and a new report was on the second. NOTES.md says that those reports can be
    dismissed, but that takes their messages' ids, which the queue no longer lists.
16. **A friend's guardian can work out a child's year of birth,** by changing their own child's year
    until the friend's "you" turns respectful. A few tries found 2012.

### What else I tried, and found right

- **Upgrades:** data and sessions from the builds at cbbc7ac and aadca3a worked in this one, with
  quotes on old replies and a saved birth year of 1950. The old builds then refused that data.
- **The data folder:** a second server was refused, and a link to the folder worked. A log that was
  changed, emptied or deleted stopped the start, as did one cut short after a clean stop. One cut
  short after a kill started without the lost changes, and the server's log said that it was torn.
- **Names:** of about 80 odd ones, with dots, slashes, percent signs, accents and look-alikes, each
  was either refused or could be appointed and closed. An `ADMIN_NAME` that's an email address works.
- **A full server, with idempotency keys:** retiring, withdrawing, dismissing, ending a friendship,
  removing a child and closing a family all worked. So did a restart while full, and a kill just
  after the closings.
- **Passwords:** no login that raced a change of password kept its session. While a stranger kept 400
  password changes going, others signed in within 0.1 s.
- **Size:** with nearly 10,000 entries, making a language a fallback, retiring a padded combination
  and paging through 2,002 choices each took under 0.1 s. A conversation of 99,501 replies by 200
  children came whole and in order, and a child to whom 199 were strangers got their page in 0.1 s.
- **The demo** runs, and prints the right text. Nothing panicked in any of these.
