// Proves that what a child gets for one message doesn't depend on a stranger, or on another child's
// report. Nothing calls this.
// A proof can't compare two walks of a table, so scenes/secrets.tests does that for the lists.
import error
import ./access { Reader }
import ./families { Child }
import ./messages { Message }
import ./reading { MessageView, Quote }
import ./reports { Report }
import ./state { State }

type Opened = opened(Message) | refused(error.Error)

// A page is made of what's `shown` and `quoted`. Reading a conversation, replying and asking for a
// reply's choices each begin with what's `opened`.
data Outcome { shown: MessageView?, quoted: Quote?, opened: Opened }

fn outcome_of(state: State, reader: Reader, id: Str) -> Outcome {
  shown = reading.message(state, reader, id)
  quoted = reading.quote(state, reader, id)
  found = reading.open_message(state, reader, id) catch refusal {
    return Outcome { shown, quoted, opened: :refused(refusal) }
  }

  Outcome { shown, quoted, opened: :opened(found) }
}

// This doesn't call `are_friends`, or a mistake there would change the rule along with the code.
fn is_stranger(state: State, reader: Reader, id: Str) -> Bool {
  id != reader.id
    and not (state.approvals.has((id, reader.id)) and state.approvals.has((reader.id, id)))
}

// Whether a stranger has sent a message, and what it says, makes no difference, even to a child who
// asks for it by its id.
pub fn strangers_message_changes_nothing(
  edit state: State,
  reader: Reader,
  asked: Str,
  id: Str,
  sent: Message,
) -> ProofOnly<Bool> fails nothing {
  claim result

  if state.messages.has(id) or not is_stranger(state, reader, sent.author) {
    return proof_only(true)
  }

  before = outcome_of(state, reader, asked)
  state.messages.put(id, sent)
  after = outcome_of(state, reader, asked)
  proof_only(identical(before, after))
}

// Nor does a stranger's nickname, age, language or guardian.
pub fn strangers_profile_changes_nothing(
  edit state: State,
  reader: Reader,
  asked: Str,
  id: Str,
  child: Child,
) -> ProofOnly<Bool> fails nothing {
  claim result

  if not is_stranger(state, reader, id) { return proof_only(true) }
  before = outcome_of(state, reader, asked)
  state.children.put(id, child)
  after = outcome_of(state, reader, asked)
  proof_only(identical(before, after))
}

// Nor does any other child's report, or its dismissal, even if they're a friend or a sibling.
pub fn others_report_changes_nothing(
  edit state: State,
  reader: Reader,
  asked: Str,
  key: (Text, Text),
  report: Report,
) -> ProofOnly<Bool> fails nothing {
  claim result

  if key.0 == reader.id { return proof_only(true) }
  before = outcome_of(state, reader, asked)
  state.reports.put(key, report)
  after = outcome_of(state, reader, asked)
  proof_only(identical(before, after))
}
