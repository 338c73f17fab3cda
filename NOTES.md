# Notes

## Open questions about the spec
None.

## Rules that must always hold
1. Every word that my child sees comes from the editors' approved tables.
2. I read a message or a quote whole and in one language: mine if it can say all of it, or else my
   fallback.
3. Once a combination is retired, no child sees it or sends it, even inside a longer message. For an
   exchange, that's the answer to that message, even when either is inside a longer one.
4. My child hears only from, and is heard only by, children whom I and their guardian both approved.
   Their guardians can read what they can. Nothing that my child or I get back depends on what a
   stranger has sent, or on who a child is whose guardian hasn't approved mine.
5. A message is accepted only if it's well built and fits the conversation.
6. Only editors change the tables, and only moderators retire a combination or bring it back.
7. A message or a decision that the service has confirmed isn't lost.
8. The admin can close any guardian who isn't an admin, whatever their name, and nobody else can
   close another family's accounts. The rest keep their messages and their friendships with each
   other. The admin has no other power over a family.
9. When I'm told that a friendship has ended, there was one, or an approval, and it's gone.
10. Once my family has said no to a child, I get no request from that child until I approve them
    myself.
11. Once my child or I have reported a message, my child is never shown it again, whatever a
    moderator decides.
12. Only my family and the moderators can tell that we reported something, and the queue never says
    who reported or sent it. Only I can list my child's reports, and that list shows no words that
    are retired, or are from a child who's no longer their friend.
13. A reply's quote is of the message that it directly answers, and it has none when my child isn't
    shown that message. Quotes make no difference to which replies my child gets, or to their order.
14. Once I've changed my password, neither the old one nor any earlier session gets into my account.

## Other rules that a user would notice

### Accounts
- A change of password gets 403 `not_allowed` for a child, 403 `bad_password` for a wrong old one,
  and the 400 that joining would give for a bad new one. A refusal changes nothing, and a full
  server may refuse it. The new one may be the same as the old, which only ends the sessions.
- A year of birth that isn't allowed gets 422 `bad_year`, or 400 outside 1900 to 2200. A saved year
  can be saved again unchanged.
- A profile is saved whole, so a hidden nickname has to be replaced before anything else can change.
- The only admin gets 409 `only_admin` for leaving, even if they also have children. Closing an
  admin by name gets 403, and a child's login gets 404.
- The admin's list counts hidden messages too. Ties go by name, in the order of Unicode's code
  points, so capitals come first. A guardian who comes last or isn't listed can still be closed by
  name.
- Closing an account is as if its owner had removed each child and left. An editor's or a
  moderator's can be closed too, which ends their duties.
- Removing a child deletes what they sent. Others' replies to them are kept, but no child sees
  those, and they have no `answers` in the queue and match no `answering`.

### Words
- An entry can't be approved until it's complete in every fallback language, and a language can't
  stop being a fallback while a child has it as theirs.
- Ids, kinds and error messages are for the app, which mustn't show them to a child.
- Text is shown exactly as editors wrote it, so nothing is capitalized.
- Numbers are entries like any other word, so a child can't type digits.
- If agreeing parts have different counts, each keeps its own. Their pattern takes the first, unless
  it has a count itself, and passes that to the agreeing parts that have none.
- In a post, "you" is whoever reads it. In a reply, it's the child who is answered, unless that's
  the reply's own author. Respect goes by their years of birth.
- Gender isn't recorded, so a language whose "you" has one, as Hausa's does, needs neutral wordings.
- A moderator, or a guardian who is choosing a nickname, names one language. Their fallback is the
  first fallback language by id.
- A draft can reach a slot that has no choices, as when it's too long, and the child has to go back.

### Messages
- Messages don't expire, and a new friend can read earlier ones. They're rendered as they're read,
  so a changed wording changes old messages too.
- A hidden message is left out with no placeholder, even for its author, but the answers to a hidden
  reply stay. A hidden nickname is left out, of quotes too, and the child's messages still show.

### Retiring
- A combination covers padding, so retiring "you are a pig" also hides "you are a big pig". Retiring
  a single word is allowed, and hides it everywhere.
- An exchange hides its answer even if the answered message is hidden or is by the same child. That
  message stays. An `answering` of `null` is the same as none.
- A combination's parts are checked against all entries, approved or not, so it can be retired ahead
  of time. Nothing checks that its shapes can be in one message together, or fit the limits there.

### Friendships
- A guardian learns another child's nickname and guardian's name once that guardian has approved.
- An approval that's still waiting for the other guardian counts toward a child's 200 friends.
- A guardian's request to end a friendship gets 404 when neither family has approved the other's
  child, the same whether or not there's such a child.
- A child who ends a friendship says no for their family, just as their guardian would.
- After a no, the other guardian can still approve, and sees that waiting like any other approval.
  If the no is then lifted, the children are friends. A child who was turned down can still ask for
  a brother or sister.

### Reports
- A guardian's report is their child's. It hides the message from that child alone, and so from the
  guardian as they read along.
- A report gets 404 unless the child is shown the message and its post, then 422 `own_message` for
  their own.
- Dismissed reports count toward the daily 20. Those that weren't queued, or that a removal has
  dropped, don't. One that wasn't queued is in the guardian's list like any other.
- A guardian's list of reports goes by the order that they were made, whatever the clock said. Those
  saved before there was such a list come last, by their times. The child gets 404 from it, like
  anyone else.
- Whoever runs the server can tell who reported what, from its log or its data.

### What moderators read
- Only the queue has the message that a reply answers, which it has even if that's hidden.
- A message with a withdrawn entry has no text, and stays in the queue. A reply also stays there
  when only its post is retired.
- While a combination hides a message, its reports stay open and can be dismissed. They return to
  the queue with it if the combination is brought back.
- The queue has a `next` only if another message is waiting.
- After a dismissal, another child's report puts the message in the queue again. Ending a friendship
  closes no report.
