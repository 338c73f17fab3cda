# Notes

## Open questions about the spec
None.

## Rules that must always hold
1. Every word that my child sees comes from the editors' approved tables.
2. I read a message or a quote whole and in one language: mine if it can say all of it, or else my
   fallback.
3. Once a combination is retired, no child sees it or sends it, even inside a longer message. For an
   exchange, that's the answer to that message, even when either is inside a longer one.
4. My child hears only from, and is heard only by, children whom I and their guardian both approved.
   Their guardians can read what they can. Nothing that my child or I get back depends on what a
   stranger has sent, or on who a child is whose guardian hasn't approved mine.
5. A message is accepted only if it's well built and fits the conversation.
6. Only editors change the tables, and only moderators retire a combination or bring it back.
7. A message or a decision that the service has confirmed isn't lost.
8. The admin can close any guardian who isn't an admin, whatever their name, and nobody else can
   close another family's accounts. The rest keep their messages and their friendships with each
   other. The admin has no other power over a family.
9. When I'm told that a friendship has ended, there was one, or an approval, and it's gone.
10. Once my family has said no to a child, I get no request from that child until I approve them
    myself.
11. Once my child or I have reported a message, my child is never shown it again, whatever a
    moderator decides.
12. Only my family and the moderators can tell that we reported something, and the queue never says
    who reported or sent it. Only I can list my child's reports, and that list shows no words that
    are retired, or are from a child who's no longer their friend.
13. A reply's quote is of the message that it directly answers, and it has none when my child isn't
    shown that message. Quotes make no difference to which replies my child gets, or to their order.
14. Once I've changed my password, neither the old one nor any earlier session gets into my account.

## Other rules that a user would notice
- Anyone may sign up as a guardian, under any free name.
- A change of password gets 403 `not_allowed` for a child, 403 `bad_password` for a wrong old one,
  and the 400 that joining would give for a bad new one. A refusal changes nothing, and a full server
  may refuse it. The new one may be the same as the old, which only ends the sessions.
- `ADMIN_PASSWORD` is only used when that admin is first added.
- Messages don't expire.
- Editors mark the languages that may be a fallback, and an entry can't be approved until it's
  complete in all of those.
- Ids, kinds and error messages are for the app, which mustn't show them to a child.
- Text is shown exactly as editors wrote it, so nothing is capitalized.
- Numbers are entries like any other word, so a child can't type digits.
- If agreeing parts have different counts, each keeps its own. Their pattern takes the first, unless
  it has a count itself, and passes that to the agreeing parts that have none.
- Respect goes by age. Gender isn't recorded, so a language whose "you" has one, as Hausa's does,
  needs neutral wordings.
- In a post, "you" is whoever reads it. In a reply, it's the child who is answered, unless that's the
  reply's own author. Ages are compared by year of birth.
- A new or changed year of birth is from 18 years before the current year (UTC) to the current year.
  Others get 422 `bad_year`, or 400 outside 1900 to 2200. A saved year can be saved again unchanged.
- An entry's kind, slots and count never change, and it's never deleted. Make another instead.
- Messages are rendered as they're read, so a changed wording changes old messages too.
- A hidden message is left out with no placeholder, even for its author, and can't be answered. A
  hidden post takes its conversation with it, but the answers to a hidden reply stay. A hidden
  nickname is left out, and the child's messages still show.
- A quote is just what the child would read of that message itself. There's none if they've reported
  it, if it's retired or has a withdrawn entry, or if it answers a child who isn't their friend. A
  hidden nickname is left out of a quote too.
- A retired combination covers padding: retiring "you are a pig" also hides "you are a big pig". It
  reaches over one message, unless it has `answering`.
- A combination with `answering` hides only a direct answer, even to a message that's hidden or is by
  the same child. The answered message stays, and so do the same words anywhere else. An `answering`
  of `null` is the same as none.
- Retiring a single word is allowed, and hides it everywhere.
- A combination's parts are checked against all entries, approved or not, so it can be retired ahead
  of time. Nothing checks that its shapes can be in one message together, or fit the limits there.
- A new friend can read earlier posts. When a friendship ends, both approvals go, and neither child
  can read the other's messages.
- A child sees a reply only if its author, the child it answers and the post's author are each their
  friend or themselves.
- An approval that's still waiting for the other guardian counts toward a child's 200 friends.
- A guardian's request to end a friendship gets 404 when neither family has approved the other's
  child, the same whether or not there's such a child.
- A family says no to a child when it declines their request, or when its guardian or child ends
  their friendship. Taking back its own unanswered approval isn't saying no.
- After a no, the other guardian can still approve, and sees that waiting like any other approval,
  but it isn't among the requests of the child whose family said no. Only an approval by that
  family's own guardian lifts the no, and it makes them friends if the other approval is waiting.
- A no can be said on a full server, and goes when either child is removed.
- A no is between two children. A child who was turned down can still ask for a brother or sister.
- Guardians swap their children's ids outside the service. One learns the other child's nickname and
  guardian's name only after that guardian has approved.
- A guardian's report is their child's. It hides the message from that child alone, and so from the
  guardian as they read along, and can't be taken back.
- A guardian's list of reports is in the order that they were made, whatever the clock said. Those
  saved before there was such a list come last, by their times. A report stays in it after a
  friendship ends, until either child is removed. The child gets 404 from it, like anyone else.
- A report gets 404 unless the child is shown the message and its post, then 422 `own_message` for
  their own. If 20 of theirs were queued in the last 24 hours, it gets 200 `{"queued": false}`.
  Dismissed reports count toward the 20, but those that a removal has dropped don't.
- A report that isn't queued hides its message and is in the guardian's list like any other. It's
  never open, even on a later day, and doesn't count toward the 20.
- Whoever runs the server can tell who reported what, from its log or its data. No route tells them.
- A moderator may also be a guardian.
- A moderator's list of all messages has each alone, in its familiar form, with no nicknames. Only
  the queue also has the message that a reply answers, even if that's hidden.
- The queue leaves out a message while a combination hides it. Its reports stay open, can be
  dismissed, and return with it if the combination is brought back. A message with a withdrawn entry
  stays in the queue, and so does a reply when only its post is retired.
- Only the queue's last page may be short, and there's a `next` only if another message is waiting.
- After a dismissal, another child's report puts the message in the queue again. Ending a friendship
  closes no report. A full server may refuse a report, but not a dismissal.
- A moderator, or a guardian who is choosing a nickname, names one language. Their fallback is the
  first fallback language by id. A moderator gets no text for a message with a withdrawn entry.
- A language can't stop being a fallback while a child has it as theirs.
- A profile is saved whole, so a hidden nickname has to be replaced before anything else can change.
- The only admin can't close their own account, and gets 409 `only_admin` even if they also have
  children. A restart with a new `ADMIN_NAME` adds another. Closing an admin by name gets 403.
- The admin's list leaves out guardians who have no child, and counts hidden messages too. Ties go
  by name, in the order of Unicode's code points, so capitals come first.
- The admin's list goes by messages. A guardian who fills the server with accounts, approvals, noes
  or reports comes last or not at all, and can still be closed by name.
- Closing an account is as if its owner had removed each child and left, and works on a full server.
  An editor's or a moderator's can be closed too, which ends their duties. A child's login gets 404.
- Removing a child deletes what they sent. Others' replies to them are kept, but no child sees those,
  and they have no `answers` in the queue and match no `answering`. The child's reports, and the
  reports of their messages, are dropped at once.
- A draft can reach a slot that has no choices, as when it's too long, and the child has to go back.
