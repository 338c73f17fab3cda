// The messages that families have reported.
import server/store

// `author` sent the message. A report hides it from the child for good, even once it's dismissed.
pub data Report {
  author: Text,
  made_at: Moment,
  is_open: Bool,
  // This sorts in the order that reports were made, even within a millisecond or if the clock goes
  // back. It's empty in those that an earlier release saved, which go by `made_at`.
  serial: Text = "",
  // A report over the daily limit isn't queued, and is never open.
  is_queued: Bool = true,
}

pub data ReportIndexes {
  queued: store.Index<(Text, Moment)>,
  in_order: store.Index<(Text, Text, Moment)>,
  author: store.Index<Text>,
  open_for: store.Index<Text>,
}

pub ReportIndexes is store.Indexes<(Text, Text), Report> {
  fn add_keys(edit self, key: (Text, Text), report: Report) {
    if report.is_queued { @queued.add((key.0, report.made_at)) }
    @in_order.add((key.0, report.serial, report.made_at))
    @author.add(report.author)
    if report.is_open { @open_for.add(key.1) }
  }
}

// By the child whose report it is, and the message's id.
pub type Reports = store.Table<(Text, Text), Report, store.InMemory, ReportIndexes>
