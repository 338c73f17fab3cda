// Children, their guardians, and the friends that those approve.
import json { Json }
import server/store
import ./phrases { Phrase }
import ./render { Languages }

pub type Year = Int where 1900 <= it <= 2200

// A nickname is a phrase, so that not even a name is free text.
pub data Profile is Json { nickname: Phrase, born: Year, languages: Languages }

pub data Child { guardian: Text, login: Text, profile: Profile }

pub data ChildIndexes { guardian: store.Index<Text>, fallback: store.Index<Text> }

pub ChildIndexes is store.Indexes<Text, Child> {
  fn add_keys(edit self, _id: Text, child: Child) {
    @guardian.add(child.guardian)
    @fallback.add(child.profile.languages.fallback)
  }
}

// By the child's id as a member.
pub type Children = store.Table<Text, Child, store.InMemory, ChildIndexes>

pub data ApprovalIndexes { friend: store.Index<Text> }

pub ApprovalIndexes is store.Indexes<(Text, Text), Moment> {
  fn add_keys(edit self, key: (Text, Text), _at: Moment) { @friend.add(key.1) }
}

// The row at (child, friend) says when the child's guardian approved that friend. A friendship
// takes a row from each side.
pub type Approvals = store.Table<(Text, Text), Moment, store.InMemory, ApprovalIndexes>

// The row at (child, other) says when the child's family said no to that other child. It's
// indexed as an approval is.
pub type Refusals = store.Table<(Text, Text), Moment, store.InMemory, ApprovalIndexes>
