// What children have sent. A message is saved as a phrase, and rendered each time that it's read.
import server/store
import ./phrases { Phrase }

pub data Message { author: Text, sent_at: Moment, phrase: Phrase }

pub data MessageIndexes { sent: store.Index<(Text, Moment)>, posted_by: store.Index<Text> }

pub MessageIndexes is store.Indexes<Text, Message> {
  fn add_keys(edit self, _id: Text, message: Message) {
    @sent.add((message.author, message.sent_at))
    @posted_by.add(message.author)
  }
}

// Ids sort in the order that messages were sent.
pub type Messages = store.Table<Text, Message, store.InMemory, MessageIndexes>
