// What children have sent. A message is saved as a phrase, and rendered each time that it's read.
import server/store
import ./phrases { Phrase }

pub data Source { id: Text, author: Text }

// The message that a reply answers, and the post that began their conversation. They may be one.
pub data Thread { parent: Source, post: Source }

pub data Message { author: Text, sent_at: Moment, phrase: Phrase, thread: Thread? = none }

// The thread of a reply to this message, whose id is given.
pub fn Message.thread_of_reply(self, id: Str) -> Thread {
  parent = Source { id, author: @author }
  Thread { parent, post: @thread?.post else parent }
}

// Whom "you" means in a message: the child whom it answers, or else whoever reads it.
pub fn addressee(author: Str, thread: Thread?, reader: Str) -> Text {
  if thread is some(found) and found.parent.author != author { found.parent.author } else { reader }
}

pub data MessageIndexes {
  sent: store.Index<(Text, Moment)>,
  posted_by: store.Index<Text>,
  under_post: store.Index<Text>,
}

pub MessageIndexes is store.Indexes<Text, Message> {
  fn add_keys(edit self, _id: Text, message: Message) {
    @sent.add((message.author, message.sent_at))
    match message.thread {
      none => @posted_by.add(message.author)
      some(thread) => @under_post.add(thread.post.id)
    }
  }
}

// Ids sort in the order that messages were sent.
pub type Messages = store.Table<Text, Message, store.InMemory, MessageIndexes>
