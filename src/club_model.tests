// A plain model of a club of four children, written from NOTES.md. Each action is taken on both it
// and the real server, and then everyone reads all that they can.
import server/scenarios { Reply, TestClient, power_loss, start }
import ./steps {
  Fan, add_fan, all_pages, dismiss, guardians, hire, log_in, open_studio, queue, retire,
  retire_exchange,
}

pub table Who | own: Str | born: Int {
  ade         | "yo"     | 2015
  bisi        | "en"     | 2019
  chi         | "yo"     | 2018
  dayo        | "yo"     | 2017
}

// Every message is "you are a …". Yoruba has no word for a dragon.
table Animal | in_yoruba: Str? {
  cat        | "ológbò"
  pig        | "ẹlẹ́dẹ̀"
  dragon     | none
}

pub type Action =
  | approve(Who, Who)
  | withdraw(Who, Who)
  | unfriend(Who, Who)
  | post(Who, Animal)
  | reply(Who, u8, Animal)
  | report(Who, u8, by_guardian: Bool)
  | dismiss(u8)
  | retire_or_restore(Animal)
  | retire_or_restore_exchange(Animal, answering: Animal)
  | withdraw_or_approve(Animal)
  | remove(Who)
  | close_guardian(Who)
  | lose_power

// `parent` and `post` are positions in `Club.sent`. A post is its own.
data Sent { id: Text, author: Who, animal: Animal, parent: Int, post: Int }

pub type Club {
  fans: List<Fan>,
  admin: TestClient,
  editor: TestClient,
  moderator: TestClient,
  approvals: Set<(Who, Who)> = Set(),
  said_no: Set<(Who, Who)> = Set(),
  sent: List<Sent> = [],
  reported: Set<(Who, Int)> = Set(),
  dismissed: Set<(Who, Int)> = Set(),
  retired: Map<Animal, Text> = Map(),
  exchanges: Map<(Animal, Animal), Text> = Map(),
  withdrawn: Set<Animal> = Set(),
  removed: Set<Who> = Set(),
  closed: Set<Who> = Set(),
}

// It opens with a conversation, in which all are friends but Chi and Dayo, and with one report. Chi
// and Dayo are each shown a reply to a message that's hidden from them.
pub fn Club.open() -> Club {
  editor = open_studio()
  fans = Who.all.map(who => add_fan(who.name, who.own, who.born))
  var club = Club { fans, admin: log_in("admin"), editor, moderator: hire("mo", "moderator") }
  for (one, other) in [
    (Who.ade, Who.bisi),
    (:ade, :chi),
    (:ade, :dayo),
    (:bisi, :chi),
    (:bisi, :dayo),
  ] {
    club.act(:approve(one, other))
    club.act(:approve(other, one))
  }

  club.act(:post(:ade, :pig))
  club.act(:reply(:chi, 0, :cat))
  club.act(:reply(:bisi, 1, :cat))
  club.act(:reply(:bisi, 2, :cat))
  club.act(:reply(:dayo, 0, :dragon))
  club.act(:reply(:ade, 3, :pig))
  club.act(:report(:chi, 3, by_guardian: false))
  club
}

fn Club.fan(self, who: Who) -> Fan { @fans[Int(who)] }

fn Club.hears(self, reader: Who, other: Who) -> Bool {
  reader == other or (@approvals.has((reader, other)) and @approvals.has((other, reader)))
}

// `answered` is the position of the message that it answers.
fn Club.is_retired(self, animal: Animal, answered: Int?) -> Bool {
  @retired.has(animal) or (answered is some(at) and @exchanges.has((animal, @sent[at].animal)))
}

fn Club.is_hidden(self, animal: Animal, answered: Int?) -> Bool {
  @is_retired(animal, answered) or @withdrawn.has(animal)
}

// If they had reported nothing.
fn Club.would_see(self, reader: Who, at: Int) -> Bool {
  Sent { parent, post, .. } = @sent[at]
  [at, parent, post].all(i => @hears(reader, @sent[i].author))
    and [at, post].all(i => not @is_hidden(@sent[i].animal, @answered(i)))
}

fn Club.sees(self, reader: Who, at: Int) -> Bool {
  @would_see(reader, at) and not [at, @sent[at].post].any(i => @reported.has((reader, i)))
}

fn Club.open_reporters(self, at: Int) -> List<Who> {
  if @removed.has(@sent[at].author) { return [] }
  Who.all.filter(who => {
    @reported.has((who, at)) and not @dismissed.has((who, at)) and not @removed.has(who)
  })
}

// The position of the message that this one answers, unless its author has been removed.
fn Club.answered(self, at: Int) -> Int? {
  parent = @sent[at].parent
  if parent == at or @removed.has(@sent[parent].author) { none } else { parent }
}

// As "language: text".
fn Club.text_for(self, reader: Who, at: Int) -> Text {
  Sent { author, animal, parent, .. } = @sent[at]
  you = if @sent[parent].author == author { reader } else { @sent[parent].author }
  if reader.own == "yo" and animal.in_yoruba is some(word) {
    "yo: {word} ni {if you.born <= author.born - 2 { "yín" } else { "ọ́" }}"
  } else {
    "en: you are a {animal}"
  }
}

fn Club.part(edit self, one: Who, other: Who) {
  @approvals.retain(pair => pair != (one, other) and pair != (other, one))
}

fn Club.remove(edit self, who: Who) {
  @removed.add(who)
  for other in Who.all { @part(who, other) }
}

// The status of a guardian's request about their child.
fn Club.guardians_status(self, who: Who, is_allowed: Bool) -> Int {
  if @closed.has(who) { 401 } else if is_allowed and not @removed.has(who) { 204 } else { 404 }
}

pub fn Club.act(edit self, action: Action) {
  match action {
    :approve(who, friend) => {
      is_allowed = who != friend and not @removed.has(who) and not @removed.has(friend)
      status =
        @fan(who).guardian.put("/children/{@fan(who).id}/friends/{@fan(friend).id}", "").status()
      expect status == @guardians_status(who, is_allowed)
      if is_allowed {
        @approvals.add((who, friend))
        @said_no.swap_remove((who, friend))
      }
    }
    :withdraw(who, friend) => {
      has_approval = @approvals.has((who, friend)) or @approvals.has((friend, who))
      expect @fan(who).withdraw(@fan(friend).id).status() == @guardians_status(who, has_approval)
      if @approvals.has((friend, who)) { @said_no.add((who, friend)) }
      @part(who, friend)
    }
    :unfriend(who, friend) => {
      are_friends = who != friend and @hears(who, friend)
      status = @fan(who).app.delete("/friends/{@fan(friend).id}").status()
      expect status == if @removed.has(who) { 401 } else if are_friends { 204 } else { 404 }
      if are_friends {
        @said_no.add((who, friend))
        @part(who, friend)
      }
    }
    :post(who, animal) => @send(who, animal, none)
    :reply(who, pick, animal) => @send(who, animal, pick % @sent.size)
    :report(who, pick, by_guardian) => @report(who, pick % @sent.size, by_guardian)
    :dismiss(pick) => {
      at = pick % @sent.size
      reporters = @open_reporters(at)
      status = dismiss(@moderator, @sent[at].id).status()
      expect status == if reporters.is_empty() { 404 } else { 204 }
      for who in reporters { @dismissed.add((who, at)) }
    }
    :retire_or_restore(animal) => if @retired.swap_remove(animal) is some(id) {
      expect @moderator.delete("/retired/{id}").status() == 204
    } else {
      @retired[animal] = retire(@moderator, "you-are({animal})").text_at("id")
    }
    :retire_or_restore_exchange(animal, answering) => {
      if @exchanges.swap_remove((animal, answering)) is some(id) {
        expect @moderator.delete("/retired/{id}").status() == 204
      } else {
        @exchanges[(animal, answering)] =
          retire_exchange(@moderator, "{animal}", "{answering}").text_at("id")
      }
    }
    :withdraw_or_approve(animal) => {
      method = if @withdrawn.has(animal) { "PUT" } else { "DELETE" }
      expect @editor.call(method, "/entries/{animal}/approval", "").status() == 204
      if method == "PUT" { @withdrawn.swap_remove(animal) } else { @withdrawn.add(animal) }
    }
    :remove(who) => {
      status = @fan(who).guardian.delete("/children/{@fan(who).id}").status()
      expect status == @guardians_status(who, true)
      @remove(who)
    }
    :close_guardian(who) => {
      status = @admin.delete("/guardians/{who}-guardian").status()
      expect status == if @closed.has(who) { 404 } else { 204 }
      @closed.add(who)
      @remove(who)
    }
    :lose_power => {
      power_loss()
      start([])
    }
  }
}

fn Club.send(edit self, author: Who, animal: Animal, parent: Int?) {
  text = "you-are({animal})"
  reply = if parent is some(at) {
    @fan(author).reply(@sent[at].id, text)
  } else {
    @fan(author).post(text)
  }

  expected = if @removed.has(author) {
    401
  } else if parent is some(at) and not @sees(author, at) {
    404
  } else if @is_hidden(animal, parent) {
    422
  } else {
    201
  }

  expect reply.status() == expected
  if expected != 201 { return }
  post = if parent is some(at) { @sent[at].post } else { @sent.size }
  @sent.push(Sent { id: reply.text_at("id"), author, animal, parent: parent else post, post })
}

// No run is long enough to reach the daily limit, so report_routes.tests has a model of that.
fn Club.report(edit self, who: Who, at: Int, by_guardian: Bool) {
  expected = if @closed.has(who) or (@removed.has(who) and not by_guardian) {
    401
  } else if @removed.has(who) or not @sees(who, at) {
    404
  } else if @sent[at].author == who {
    422
  } else {
    204
  }

  expect @fan(who).report(@sent[at].id, by_guardian).status() == expected
  if expected == 204 { @reported.add((who, at)) }
}

// Each child's feed and conversations have just what they should, in order, for their guardian too,
// who is also told of each report.
pub fn Club.check(self) {
  @check_staff()
  @check_queue()
  @check_guardians()
  all = List.filled_by(@sent.size, at => at)
  posts = all.filter(at => @sent[at].post == at)
  for who in Who.all.filter(it => not @removed.has(it)) {
    fan = @fan(who)
    expect fan.reports() == @reports_of(who)
    expect read_all(fan, "/feed") == @lines_for(who, posts.reversed())
    for post in posts {
      path = "/posts/{@sent[post].id}/replies"
      if @sees(who, post) {
        expect read_all(fan, path)
          == @lines_for(who, all.filter(at => at != post and @sent[at].post == post))
      } else {
        expect fan.page(path).status() == 404
      }
    }
  }
}

// Each guardian is shown just the requests and the approvals that they should be.
pub fn Club.check_guardians(self) {
  for who in Who.all.filter(it => not @removed.has(it)) {
    approved = Who.all.filter(other => @approvals.has((who, other)))
    asking = Who.all.filter(other => {
      @approvals.has((other, who)) and not approved.has(other) and not @said_no.has((who, other))
    })

    @expect_listed(who, "friends", approved)
    @expect_listed(who, "requests", asking)
  }
}

// Each page has one child, and not even a `next` hints at one who is left out.
fn Club.expect_listed(self, who: Who, list: Str, others: [Who]) {
  fan = @fan(who)
  pages = all_pages("/children/{fan.id}/{list}?limit=1", path => fan.guardian.get(path))
  expect pages.size == max(others.size, 1)
  expect pages.all(page => page.int_at("children.size") == min(others.size, 1))
  for at, other in others.sorted_by(it => @fans[Int(it)].id[..]) {
    page = pages[at]
    expect page.text_at("children.0.id") == @fan(other).id
    expect page.json_at("children.0.is_friend") == "{@hears(who, other)}"
    expect page.contains("{other}-guardian") == @approvals.has((other, who))
  }
}

// The staff see what's hidden too, but nothing of a child who has been removed.
fn Club.check_staff(self) {
  kept = @sent.filter(sent => not @removed.has(sent.author))
  counts = Who.all
    .filter(who => not @removed.has(who))
    .map(who => (who, kept.count(sent => sent.author == who)))
    .sorted_by(((who, count)) => (-count, who.name))
  expect guardians(@admin) == counts.map(((who, count)) => "{who}-guardian 1 {count}")

  page = @moderator.get("/moderation/messages/en")
  listed = List.filled_by(page.int_at("messages.size"), at => {
    row = "messages.{at}"
    "{page.text_at("{row}.phrase.parts.0.entry")} {page.json_at("{row}.is_retired")}"
  })

  var expected = List<Text>()
  for at, sent in reverse @sent {
    if @removed.has(sent.author) { continue }
    expected.push("{sent.animal} {@is_retired(sent.animal, @answered(at))}")
  }

  expect listed == expected
}

fn Club.check_queue(self) {
  var lines = List<Text>()
  for at, sent in @sent {
    reports = @open_reporters(at).size
    if reports == 0 or @is_retired(sent.animal, @answered(at)) { continue }
    answers = if @answered(at) is some(parent) { " < {@staff_text(parent)}" } else { "" }
    lines.push("{sent.id} {reports} {@staff_text(at)}{answers}")
  }

  expect queue(@moderator, @fans) == lines
}

// Newest first, as `reported` keeps the order in which they were made.
fn Club.reports_of(self, reader: Who) -> List<Text> {
  @reported.keys().reversed().filter_map(((who, at)) => {
    Sent { id, author, .. } = @sent[at]
    if who != reader or @removed.has(author) { return none }
    words = if @would_see(reader, at) { " {id} {@text_for(reader, at)}" } else { "" }
    "{@fan(author).id}{words}"
  })
}

fn Club.staff_text(self, at: Int) -> Text {
  animal = @sent[at].animal
  if @withdrawn.has(animal) { "?" } else { "you are a {animal}" }
}

fn Club.lines_for(self, reader: Who, positions: [Int]) -> List<Text> {
  positions.filter(at => @sees(reader, at)).map(at => {
    "{@sent[at].id} {@text_for(reader, at)}{@quote_for(reader, at)}"
  })
}

// As " < author language: text". A post has none, and nor does an answer to a hidden message.
fn Club.quote_for(self, reader: Who, at: Int) -> Text {
  parent = @sent[at].parent
  if parent == at or not @sees(reader, parent) { return "" }
  " < {@fan(@sent[parent].author).id} {@text_for(reader, parent)}"
}

// The pages are small, so that hidden messages often fall at their ends.
fn read_all(fan: Fan, path: Str) -> List<Text> {
  var lines = List<Text>()
  for page in all_pages("{path}?limit=2", next => fan.page(next)) {
    for at in 0..page.int_at("messages.size") {
      row = "messages.{at}"
      var line = "{page.text_at("{row}.id")} {words_at(page, row)}"
      if page.json_at(row).contains(`"answers"`) {
        line += " < {page.text_at("{row}.answers.author")} {words_at(page, "{row}.answers")}"
      }

      lines.push(line)
    }
  }

  lines
}

fn words_at(page: Reply, path: Str) -> Text {
  "{page.text_at("{path}.language")}: {page.text_at("{path}.text")}"
}
