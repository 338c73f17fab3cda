// The stored data, and the rules that every change to it has to pass.
import json { Json }
import time
import server/saved_state { Tx }
import server/store
import ./families { Approvals, Children, Refusals }
import ./messages { Message, Messages }
import ./phrasebook { Phrasebook }
import ./phrases { Phrase }
import ./reading
import ./reports { Report, Reports }
import ./retired { Retired }

// The studio's jobs. Neither includes the other, so they aren't roles of server/members.
pub type Duty = editor | moderator
Duty is Json

pub const admin_role = 1

pub type State {
  // By member and the duty's name. A row is the time of the appointment.
  pub duties: store.Table<(Text, Text), Moment> = store.Table(),
  pub book: Phrasebook = Phrasebook(),
  pub children: Children = store.Table(),
  pub approvals: Approvals = store.Table(),
  pub refusals: Refusals = store.Table(),
  pub messages: Messages = store.Table(),
  pub retired: Retired = store.Table(),
  pub reports: Reports = store.Table(),
}

pub State is store.Tables

pub const database = saved_state.Database<State>.new()

pub fn State.has_duty(self, member_id: Str, duty: Duty) -> Bool {
  @duties.has((member_id, duty.name))
}

pub fn State.children_of(self, guardian: Str) -> List<Text> {
  @children.all_with_key(it => it.guardian, guardian).keys()
}

pub fn State.are_friends(self, one: Str, other: Str) -> Bool {
  @children.has(one)
    and @children.has(other)
    and @approvals.has((one, other))
    and @approvals.has((other, one))
}

pub fn State.friends_of(self, child_id: Str) -> List<Text> {
  approved = @approvals.all().under(child_id).keys().map(((_, friend)) => friend)
  approved.filter(friend => @are_friends(child_id, friend))
}

// Both approvals go, so that neither family can bring it back alone.
pub fn State.end_friendship(edit self, one: Str, other: Str) {
  @approvals.remove((one, other))
  @approvals.remove((other, one))
}

// The phrase that a reply directly answers, even if it's hidden. A removed child's is gone at once.
pub fn State.answered_by(self, message: Message) -> Phrase? {
  parent = try message.thread?.parent
  if not @children.has(parent.author) { return none }
  (@messages.get(parent.id) else panic("a message stays until its author is removed")).phrase
}

// A report goes with either child, though its row can take a while to delete.
pub fn State.is_dropped(self, child_id: Str, report: Report) -> Bool {
  not (@children.has(child_id) and @children.has(report.author))
}

// The keys of a message's open reports.
pub fn State.open_reports(self, message_id: Str) -> List<(Text, Text)> {
  rows = @reports.all_with_key(it => it.open_for, message_id).to_list()
  rows.filter(((key, report)) => not @is_dropped(key.0, report)).map(((key, _)) => key)
}

fn State.speaks_for(self, member_id: Str, child_id: Str) -> Bool {
  member_id == child_id or @children.get(child_id)?.guardian == member_id
}

// Each child's fallback language can say every approved entry.
pub spec fn State.can_always_fall_back(self) -> Bool {
  @book.has_complete_fallbacks() and every id: Text {
    if @children.row(id) is some(child) {
      @book.languages.row(child.profile.languages.fallback)?.is_fallback == true
    }
  }
}

pub proof fn new_state_can_fall_back() { claim State {}.can_always_fall_back() }

// Deletes a batch of a removed member's rows, and returns whether there may be more. The library
// calls it as that member.
pub fn State.remove_rows(edit self, edit tx: Tx, _member_id: Str) -> Bool {
  // A new table won't compile until it's listed here. A child's own row goes with their account.
  State {
    duties: _,
    book: _,
    children: _,
    approvals: _,
    refusals: _,
    messages: _,
    retired: _,
    reports: _,
  } = self

  if @children.has(tx.user_id) { panic("a removed member isn't a child") }
  _ = @duties.remove_range(:under(tx.user_id))
  approvals = @approvals.keys_in(:under(tx.user_id))
    + @approvals.all_with_key(it => it.friend, tx.user_id).limit(1000).keys()
  for (one, other) in approvals {
    invariant every key: (Text, Text) {
      key.0 == tx.user_id or key.1 == tx.user_id or @approvals.row(key) == (old @approvals).row(key)
    }

    @end_friendship(one, other)
  }

  refusals = @refusals.all().under(tx.user_id).limit(1000).keys()
    + @refusals.all_with_key(it => it.friend, tx.user_id).limit(1000).keys()
  for key in refusals { @refusals.remove(key) }
  sent = @messages.all_by(it => it.sent).under(tx.user_id).limit(1000).keys()
  for id in sent { @messages.remove(id) }
  reports = @reports.all().under(tx.user_id).limit(1000).keys()
    + @reports.all_with_key(it => it.author, tx.user_id).limit(1000).keys()
  for key in reports {
    invariant every other: (Text, Text) {
      @reports.row(other) == (old @reports).row(other)
        or (@reports.row(other) is none
          and (other.0 == tx.user_id or (old @reports).row(other)?.author == tx.user_id))
    }

    @reports.remove(key)
  }

  not (approvals.is_empty() and refusals.is_empty() and sent.is_empty() and reports.is_empty())
}

pub State is saved_state.Stored {
  keeps_members = true

  fn rules(before: State, after: State, edit tx: Tx) {
    // A new table won't compile until it's listed here.
    State {
      duties,
      book,
      children,
      approvals,
      refusals,
      messages,
      retired: combinations,
      reports,
    } = after

    by_admin = duties.all_changes(before.duties, ((member_id, _), _, appointed) => {
      tx.role >= admin_role or (appointed is none and member_id == tx.user_id)
    })

    kept_by_admin = tx.keeps_rule("only an admin appoints staff or dismisses others", by_admin)
    proved require kept_by_admin

    by_editor = before.has_duty(tx.user_id, :editor) or book.is_same_as(before.book)
    kept_by_editor = tx.keeps_rule("only an editor changes the phrasebook", by_editor)
    proved require kept_by_editor

    // Saved messages and retired combinations refer to entries, and have to keep their meaning.
    are_fixed = book.entries.all_changes(before.book.entries, (_, was, now) => {
      was is not some(saved)
        or (now is some(entry)
          and (entry.kind, entry.slots, entry.count) == (saved.kind, saved.slots, saved.count))
    })

    kept_are_fixed = tx.keeps_rule("an entry keeps its kind, slots and count", are_fixed)
    proved require kept_are_fixed

    by_moderator =
      combinations.all_changes(before.retired, (_, _, _) => before.has_duty(tx.user_id, :moderator))
    kept_by_moderator =
      tx.keeps_rule("only a moderator retires a combination or brings one back", by_moderator)
    proved require kept_by_moderator

    by_guardian = children.all_changes(before.children, (_, was, now) => {
      now is none or (now?.guardian == tx.user_id and (was is none or was?.guardian == tx.user_id))
    })

    kept_by_guardian = tx.keeps_rule("only a child's guardian changes their profile", by_guardian)
    proved require kept_by_guardian

    is_young = children.all_changes(before.children, (_, was, now) => {
      now is not some(child)
        or was?.profile.born == child.profile.born
        or 0 <= time.date(tx.now).year - child.profile.born <= 18
    })

    kept_is_young = tx.keeps_rule("a new year of birth makes a child 0 to 18", is_young)
    proved require kept_is_young

    may_remove = children.all_changes(before.children, (_, was, now) => {
      now is not none or was?.guardian == tx.user_id or tx.role >= admin_role
    })

    kept_may_remove = tx.keeps_rule("only their guardian or an admin removes a child", may_remove)
    proved require kept_may_remove

    closes_whole = children.all_old_rows(before.children, child => {
      child.guardian == tx.user_id
        or (tx.members.get(child.guardian) is none
          and children.count_by(it => it.guardian, child.guardian) == 0)
    })

    tx.guard_rule("an admin closes a whole family's accounts, or none", closes_whole)

    own_approval = approvals.all_changes(before.approvals, ((child_id, _), _, now) => {
      now is none or children.get(child_id)?.guardian == tx.user_id
    })

    kept_own_approval =
      tx.keeps_rule("only a child's guardian approves their friends", own_approval)
    proved require kept_own_approval

    // With the rule above, this means that it takes both guardians to bring a friendship back.
    ends_whole = approvals.all_changes(before.approvals, ((child_id, friend), _, now) => {
      now is not none or not approvals.has((friend, child_id))
    })

    kept_ends_whole = tx.keeps_rule("an approval takes the other family's with it", ends_whole)
    proved require kept_ends_whole

    by_family = approvals.all_changes(before.approvals, ((child_id, friend), _, now) => {
      now is not none
        or before.speaks_for(tx.user_id, child_id)
        or before.speaks_for(tx.user_id, friend)
    })

    kept_by_family = tx.keeps_rule("only its two families end a friendship", by_family)
    proved require kept_by_family

    // An approval that goes leaves a no, unless its own family took it back or a child was removed.
    is_remembered = approvals.all_changes(before.approvals, ((asker, asked), _, now) => {
      now is not none
        or refusals.has((asked, asker))
        or before.speaks_for(tx.user_id, asker)
        or not (children.has(asker) and children.has(asked))
    })

    kept_is_remembered = tx.keeps_rule("turning a child down is saved as a no", is_remembered)
    proved require kept_is_remembered

    own_no = refusals.all_changes(before.refusals, ((child_id, other), _, now) => {
      now is none
        or (before.speaks_for(tx.user_id, child_id) and before.approvals.has((other, child_id)))
    })

    kept_own_no = tx.keeps_rule("only a child's family says no, to a child who asked", own_no)
    proved require kept_own_no

    no_lasts = refusals.all_changes(before.refusals, ((child_id, other), _, now) => {
      now is not none
        or (children.get(child_id)?.guardian == tx.user_id and approvals.has((child_id, other)))
        or not (children.has(child_id) and children.has(other))
    })

    kept_no_lasts = tx.keeps_rule("only its own guardian's approval lifts a no", no_lasts)
    proved require kept_no_lasts

    by_author = messages.all_changes(before.messages, (_, was, now) => {
      (was is none or now is none) and (was else now)?.author == tx.user_id
    })

    kept_by_author =
      tx.keeps_rule("only its author sends or removes a message, and nobody edits one", by_author)
    proved require kept_by_author

    own_report = reports.all_changes(before.reports, ((child_id, _), was, now) => {
      was is not none
        or (before.speaks_for(tx.user_id, child_id) and now?.is_open == now?.is_queued)
    })

    kept_own_report = tx.keeps_rule("only a child's family reports a message for them", own_report)
    proved require kept_own_report

    report_lasts = reports.all_changes(before.reports, ((child_id, _), was, now) => {
      was is not some(report)
        or now is not none
        or not (children.has(child_id) and children.has(report.author))
    })

    kept_report_lasts = tx.keeps_rule("a report stays until either child is removed", report_lasts)
    proved require kept_report_lasts

    only_dismissed = reports.all_changes(before.reports, (_, was, now) => {
      was is not some(report)
        or now is none
        or (before.has_duty(tx.user_id, :moderator) and now == Report { ..report, is_open: false })
    })

    kept_only_dismissed =
      tx.keeps_rule("a report only changes when a moderator dismisses it", only_dismissed)
    proved require kept_only_dismissed

    keeps_fallbacks = book.languages.all_changes(before.book.languages, (id, _, language) => {
      language?.is_fallback == true or children.count_by(it => it.fallback, id) == 0
    })

    tx.guard_rule("a child's fallback stays one", keeps_fallbacks)

    // These are only proved, which costs a request nothing.
    if not tx.skips_proof {
      proved require every id: Text {
        if messages.row(id) is some(sent) and before.messages.row(id) is none {
          reading.may_send(before, sent)
        }
      }

      proved require every id: Text {
        if children.row(id) is some(child)
            and before.children.row(id)?.profile.nickname != child.profile.nickname {
          reading.is_usable(before, child.profile.nickname, :nickname, false)
        }
      }

      proved require every key: (Text, Text) {
        if reports.row(key) is some(report) and before.reports.row(key) is none {
          reading.may_report(before, key.0, key.1, report.author)
        }
      }

      proved require if before.can_always_fall_back() { after.can_always_fall_back() }
    }
  }
}
