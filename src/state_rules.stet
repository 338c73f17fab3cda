// The rules that `State.rules` checks on every change, table by table. Where one has a
// `proved require`, `stet prove` also shows that no route or job can break it.
part of state

// Duties

fn admin_appoints_staff(before: State, after: State, edit tx: Tx) {
  holds = after.duties.all_changes(before.duties, ((member_id, _), _, appointed) => {
    tx.role >= admin_role or (appointed is none and member_id == tx.user_id)
  })

  kept = tx.keeps_rule("only an admin appoints staff or dismisses others", holds)
  proved require kept
}

// The phrasebook

fn editor_changes_phrasebook(before: State, after: State, edit tx: Tx) {
  holds = before.has_duty(tx.user_id, :editor) or after.book.is_same_as(before.book)
  kept = tx.keeps_rule("only an editor changes the phrasebook", holds)
  proved require kept
}

// Saved messages and retired combinations refer to entries, and have to keep their meaning.
fn entry_keeps_meaning(before: State, after: State, edit tx: Tx) {
  holds = after.book.entries.all_changes(before.book.entries, (_, was, now) => {
    was is not some(saved)
      or (now is some(entry)
        and (entry.kind, entry.slots, entry.count) == (saved.kind, saved.slots, saved.count))
  })

  kept = tx.keeps_rule("an entry keeps its kind, slots and count", holds)
  proved require kept
}

fn fallback_stays_one(before: State, after: State, edit tx: Tx) {
  holds = after.book.languages.all_changes(before.book.languages, (id, _, language) => {
    language?.is_fallback == true or after.children.count_by(it => it.fallback, id) == 0
  })

  tx.guard_rule("a child's fallback stays one", holds)
}

// What's retired

fn moderator_changes_retired(before: State, after: State, edit tx: Tx) {
  holds =
    after.retired.all_changes(before.retired, (_, _, _) => before.has_duty(tx.user_id, :moderator))
  kept = tx.keeps_rule("only a moderator retires a combination or brings one back", holds)
  proved require kept
}

// Children

fn guardian_saves_profile(before: State, after: State, edit tx: Tx) {
  holds = after.children.all_changes(before.children, (_, was, now) => {
    now is none or (now?.guardian == tx.user_id and (was is none or was?.guardian == tx.user_id))
  })

  kept = tx.keeps_rule("only a child's guardian changes their profile", holds)
  proved require kept
}

fn birth_year_is_a_childs(before: State, after: State, edit tx: Tx) {
  holds = after.children.all_changes(before.children, (_, was, now) => {
    now is not some(child)
      or was?.profile.born == child.profile.born
      or 0 <= time.date(tx.now).year - child.profile.born <= 18
  })

  kept = tx.keeps_rule("a new year of birth makes a child 0 to 18", holds)
  proved require kept
}

fn guardian_or_admin_removes_child(before: State, after: State, edit tx: Tx) {
  holds = after.children.all_changes(before.children, (_, was, now) => {
    now is not none or was?.guardian == tx.user_id or tx.role >= admin_role
  })

  kept = tx.keeps_rule("only their guardian or an admin removes a child", holds)
  proved require kept
}

fn admin_closes_whole_family(before: State, after: State, edit tx: Tx) {
  holds = after.children.all_old_rows(before.children, child => {
    child.guardian == tx.user_id
      or (tx.members.get(child.guardian) is none
        and after.children.count_by(it => it.guardian, child.guardian) == 0)
  })

  tx.guard_rule("an admin closes a whole family's accounts, or none", holds)
}

// Approvals

fn guardian_approves_friend(before: State, after: State, edit tx: Tx) {
  holds = after.approvals.all_changes(before.approvals, ((child_id, _), _, now) => {
    now is none or after.children.get(child_id)?.guardian == tx.user_id
  })

  kept = tx.keeps_rule("only a child's guardian approves their friends", holds)
  proved require kept
}

// With the rule above, this means that it takes both guardians to bring a friendship back.
fn approvals_go_together(before: State, after: State, edit tx: Tx) {
  holds = after.approvals.all_changes(before.approvals, ((child_id, friend), _, now) => {
    now is not none or not after.approvals.has((friend, child_id))
  })

  kept = tx.keeps_rule("an approval takes the other family's with it", holds)
  proved require kept
}

fn families_end_friendship(before: State, after: State, edit tx: Tx) {
  holds = after.approvals.all_changes(before.approvals, ((child_id, friend), _, now) => {
    now is not none
      or before.speaks_for(tx.user_id, child_id)
      or before.speaks_for(tx.user_id, friend)
  })

  kept = tx.keeps_rule("only its two families end a friendship", holds)
  proved require kept
}

// An approval that goes leaves a no, unless its own family took it back or a child was removed.
fn turning_down_saves_refusal(before: State, after: State, edit tx: Tx) {
  holds = after.approvals.all_changes(before.approvals, ((asker, asked), _, now) => {
    now is not none
      or after.refusals.has((asked, asker))
      or before.speaks_for(tx.user_id, asker)
      or not (after.children.has(asker) and after.children.has(asked))
  })

  kept = tx.keeps_rule("turning a child down is saved as a no", holds)
  proved require kept
}

// Refusals

fn family_refuses_asker(before: State, after: State, edit tx: Tx) {
  holds = after.refusals.all_changes(before.refusals, ((child_id, other), _, now) => {
    now is none
      or (before.speaks_for(tx.user_id, child_id) and before.approvals.has((other, child_id)))
  })

  kept = tx.keeps_rule("only a child's family says no, to a child who asked", holds)
  proved require kept
}

fn approval_lifts_refusal(before: State, after: State, edit tx: Tx) {
  holds = after.refusals.all_changes(before.refusals, ((child_id, other), _, now) => {
    now is not none
      or (after.children.get(child_id)?.guardian == tx.user_id
        and after.approvals.has((child_id, other)))
      or not (after.children.has(child_id) and after.children.has(other))
  })

  kept = tx.keeps_rule("only its own guardian's approval lifts a no", holds)
  proved require kept
}

// Messages

fn author_sends_or_removes_message(before: State, after: State, edit tx: Tx) {
  holds = after.messages.all_changes(before.messages, (_, was, now) => {
    (was is none or now is none) and (was else now)?.author == tx.user_id
  })

  kept = tx.keeps_rule("only its author sends or removes a message, and nobody edits one", holds)
  proved require kept
}

// Reports

fn family_makes_report(before: State, after: State, edit tx: Tx) {
  holds = after.reports.all_changes(before.reports, ((child_id, _), was, _) => {
    was is not none or before.speaks_for(tx.user_id, child_id)
  })

  kept = tx.keeps_rule("only a child's family reports a message for them", holds)
  proved require kept
}

fn new_report_is_open_if_queued(before: State, after: State, edit tx: Tx) {
  holds = after.reports.all_changes(before.reports, (_, was, now) => {
    was is not none or now?.is_open == now?.is_queued
  })

  kept = tx.keeps_rule("a new report is open just when it's queued", holds)
  proved require kept
}

fn report_stays_until_removal(before: State, after: State, edit tx: Tx) {
  holds = after.reports.all_changes(before.reports, ((child_id, _), was, now) => {
    was is not some(report)
      or now is not none
      or not (after.children.has(child_id) and after.children.has(report.author))
  })

  kept = tx.keeps_rule("a report stays until either child is removed", holds)
  proved require kept
}

fn report_is_only_dismissed(before: State, after: State, edit tx: Tx) {
  holds = after.reports.all_changes(before.reports, (_, was, now) => {
    was is not some(report)
      or now is none
      or (before.has_duty(tx.user_id, :moderator) and now == Report { ..report, is_open: false })
  })

  kept = tx.keeps_rule("a report only changes when a moderator dismisses it", holds)
  proved require kept
}
