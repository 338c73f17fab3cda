// The stored data, and the rules that every change to it has to pass.
part state_rules

import json { Json }
import time
import server/saved_state { Tx }
import server/store
import ./families { Approvals, Children, Refusals }
import ./messages { Message, Messages }
import ./phrasebook { Phrasebook }
import ./phrases { Phrase }
import ./reading
import ./reports { Report, Reports }
import ./retired { Retired }

// The studio's jobs. Neither includes the other, so they aren't roles of server/members.
pub type Duty = editor | moderator
Duty is Json

pub const admin_role = 1

// How many rows `remove_rows` takes from each lookup, so that no one change holds up the others.
const removal_batch_size = 1_000

pub type State {
  // By member and the duty's name. A row is the time of the appointment.
  pub duties: store.Table<(Text, Text), Moment> = store.Table(),
  pub book: Phrasebook = Phrasebook(),
  pub children: Children = store.Table(),
  pub approvals: Approvals = store.Table(),
  pub refusals: Refusals = store.Table(),
  pub messages: Messages = store.Table(),
  pub retired: Retired = store.Table(),
  pub reports: Reports = store.Table(),
}

pub State is store.Tables

pub const database = saved_state.Database<State>.new()

pub fn State.has_duty(self, member_id: Str, duty: Duty) -> Bool {
  @duties.has((member_id, duty.name))
}

pub fn State.children_of(self, guardian: Str) -> List<Text> {
  @children.all_with_key(it => it.guardian, guardian).keys()
}

pub fn State.are_friends(self, one: Str, other: Str) -> Bool {
  @children.has(one)
    and @children.has(other)
    and @approvals.has((one, other))
    and @approvals.has((other, one))
}

pub fn State.friends_of(self, child_id: Str) -> List<Text> {
  approved = @approvals.all().under(child_id).keys().map(((_, friend)) => friend)
  approved.filter(friend => @are_friends(child_id, friend))
}

// Both approvals go, so that neither family can bring it back alone.
pub fn State.end_friendship(edit self, one: Str, other: Str) {
  @approvals.remove((one, other))
  @approvals.remove((other, one))
}

// The phrase that a reply directly answers, even if it's hidden. A removed child's is gone at once.
pub fn State.answered_by(self, message: Message) -> Phrase? {
  parent = try message.thread?.parent
  if not @children.has(parent.author) { return none }
  (@messages.get(parent.id) else panic("a message stays until its author is removed")).phrase
}

// A report goes with either child, though its row can take a while to delete.
pub fn State.is_dropped(self, child_id: Str, report: Report) -> Bool {
  not (@children.has(child_id) and @children.has(report.author))
}

// The keys of a message's open reports.
pub fn State.open_reports(self, message_id: Str) -> List<(Text, Text)> {
  rows = @reports.all_with_key(it => it.open_for, message_id).to_list()
  rows.filter(((key, report)) => not @is_dropped(key.0, report)).map(((key, _)) => key)
}

fn State.speaks_for(self, member_id: Str, child_id: Str) -> Bool {
  member_id == child_id or @children.get(child_id)?.guardian == member_id
}

// Each child's fallback language can say every approved entry.
pub spec fn State.can_always_fall_back(self) -> Bool {
  @book.has_complete_fallbacks() and every id: Text {
    if @children.row(id) is some(child) {
      @book.languages.row(child.profile.languages.fallback)?.is_fallback == true
    }
  }
}

pub proof fn new_state_can_fall_back() { claim State {}.can_always_fall_back() }

// Deletes a batch of a removed member's rows, and returns whether there may be more. The library
// calls it as that member.
pub fn State.remove_rows(edit self, edit tx: Tx, _member_id: Str) -> Bool {
  // A new table won't compile until it's listed here. A child's own row goes with their account.
  State {
    duties: _,
    book: _,
    children: _,
    approvals: _,
    refusals: _,
    messages: _,
    retired: _,
    reports: _,
  } = self

  if @children.has(tx.user_id) { panic("a removed member isn't a child") }
  _ = @duties.remove_range(:under(tx.user_id))
  approvals = @approvals.keys_in(:under(tx.user_id))
    + @approvals.all_with_key(it => it.friend, tx.user_id).limit(removal_batch_size).keys()
  for (one, other) in approvals {
    invariant every key: (Text, Text) {
      key.0 == tx.user_id or key.1 == tx.user_id or @approvals.row(key) == (old @approvals).row(key)
    }

    @end_friendship(one, other)
  }

  refusals = @refusals.all().under(tx.user_id).limit(removal_batch_size).keys()
    + @refusals.all_with_key(it => it.friend, tx.user_id).limit(removal_batch_size).keys()
  for key in refusals { @refusals.remove(key) }
  sent = @messages.all_by(it => it.sent).under(tx.user_id).limit(removal_batch_size).keys()
  for id in sent { @messages.remove(id) }
  reports = @reports.all().under(tx.user_id).limit(removal_batch_size).keys()
    + @reports.all_with_key(it => it.author, tx.user_id).limit(removal_batch_size).keys()
  for key in reports {
    invariant every other: (Text, Text) {
      @reports.row(other) == (old @reports).row(other)
        or (@reports.row(other) is none
          and (other.0 == tx.user_id or (old @reports).row(other)?.author == tx.user_id))
    }

    @reports.remove(key)
  }

  not (approvals.is_empty() and refusals.is_empty() and sent.is_empty() and reports.is_empty())
}

pub State is saved_state.Stored {
  keeps_members = true

  fn rules(before: State, after: State, edit tx: Tx) {
    // A new table won't compile until it's listed here.
    State {
      duties: _,
      book: _,
      children: _,
      approvals: _,
      refusals: _,
      messages: _,
      retired: _,
      reports: _,
    } = after

    admin_appoints_staff(before, after, edit tx)

    editor_changes_phrasebook(before, after, edit tx)
    entry_keeps_meaning(before, after, edit tx)
    fallback_stays_one(before, after, edit tx)

    moderator_changes_retired(before, after, edit tx)

    guardian_saves_profile(before, after, edit tx)
    birth_year_is_a_childs(before, after, edit tx)
    guardian_or_admin_removes_child(before, after, edit tx)
    admin_closes_whole_family(before, after, edit tx)

    guardian_approves_friend(before, after, edit tx)
    approvals_go_together(before, after, edit tx)
    families_end_friendship(before, after, edit tx)
    turning_down_saves_refusal(before, after, edit tx)

    family_refuses_asker(before, after, edit tx)
    approval_lifts_refusal(before, after, edit tx)

    author_sends_or_removes_message(before, after, edit tx)

    family_makes_report(before, after, edit tx)
    new_report_is_open_if_queued(before, after, edit tx)
    report_stays_until_removal(before, after, edit tx)
    report_is_only_dismissed(before, after, edit tx)

    // These are only proved, which costs a request nothing. At least one has to stay in this
    // function, since the rules above leave their proofs to the routes only if their caller does.
    if not tx.skips_proof {
      proved require every id: Text {
        if after.messages.row(id) is some(sent) and before.messages.row(id) is none {
          reading.may_send(before, sent)
        }
      }

      proved require every id: Text {
        if after.children.row(id) is some(child)
            and before.children.row(id)?.profile.nickname != child.profile.nickname {
          reading.is_usable(before, child.profile.nickname, :nickname, false)
        }
      }

      proved require every key: (Text, Text) {
        if after.reports.row(key) is some(report) and before.reports.row(key) is none {
          reading.may_report(before, key.0, key.1, report.author)
        }
      }

      proved require if before.can_always_fall_back() { after.can_always_fall_back() }
    }
  }
}
