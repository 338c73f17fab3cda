// The stored data, and the rules that every change to it has to pass.
import json { Json }
import server/saved_state { Tx }
import server/store
import ./phrasebook { Phrasebook }

// The studio's jobs. Neither includes the other, so they aren't roles of server/members.
pub type Duty = editor | moderator
Duty is Json

pub const admin_role = 1

pub type State {
  // By member and the duty's name. A row is the time of the appointment.
  pub duties: store.Table<(Text, Text), Moment> = store.Table(),
  pub book: Phrasebook = Phrasebook(),
}

pub State is store.Tables

pub const database = saved_state.Database<State>.new()

pub fn State.has_duty(self, member_id: Str, duty: Duty) -> Bool {
  @duties.has((member_id, duty.name))
}

// Deletes a removed member's rows. The library calls it as that member.
pub fn State.remove_member(edit self, edit tx: Tx, _member_id: Str) {
  State { duties: _, book: _ } = self  // A new table won't compile until it's listed here.
  _ = @duties.remove_range(:under(tx.user_id))
}

pub State is saved_state.Stored {
  keeps_members = true

  fn rules(before: State, after: State, edit tx: Tx) {
    State { duties, book } = after  // A new table won't compile until it's listed here.

    by_admin = duties.all_changes(before.duties, ((member_id, _), _, appointed) => {
      tx.role >= admin_role or (appointed is none and member_id == tx.user_id)
    })

    tx.guard_rule("only an admin appoints staff or dismisses others", by_admin)

    by_editor = before.has_duty(tx.user_id, :editor) or book.is_same_as(before.book)
    tx.guard_rule("only an editor changes the phrasebook", by_editor)
  }
}
