// A plain model of the app, which knows nothing of periods or tracing. It just writes down what
// held each thing on each day, and what each box's sender has been told. news.tests plays against
// it.
import ../share/retractions { Retraction }

// The last day stands for every later one too.
pub const days = 8
pub const boxes: List<Text> = ["A1", "A2", "B1"]

pub data Post { title: Text, message: Text, days_late: Int? = none, turn: Int = 0 }

pub data ModelNotice {
  carrier: Text,
  start: Int,
  end: Int?,
  is_withdrawn: Bool = false,
  posts: List<Post> = [],
}

// `turn` is when the box last had news. `posts_heard` stops growing once it has a retraction.
pub data Told { retraction: Retraction?, turn: Int, posts_heard: Int, is_read: Bool = false }

pub data Model {
  turn: Int = 0,
  holders: Map<(Text, Int), Text> = Map(),  // by item and day
  last_loaded: Map<Text, Int> = Map(),
  senders: Map<Text, Text> = Map.of([("A1", "ann"), ("A2", "ann"), ("B1", "bo")], it => it),
  once_told: Set<(Text, Text)> = Set(),  // each box that has had a notice, with each of its senders
  notices: Map<Int, ModelNotice> = Map(),
  told: Map<(Int, Text), Told> = Map(),  // by notice and box

  // What hasn't been mailed yet, by sender, notice and box.
  owed: Set<(Text, Int)> = Set(),
  owed_retractions: Set<(Text, Int, Text)> = Set(),
  lost: Set<(Text, Int, Text)> = Set(),
}

// ## Where things are

// What the item was inside on that day, with the innermost first.
pub fn Model.around(self, item: Str, day: Int) -> List<Text> {
  var found = List<Text>(), place = Text(item)
  while @holders.get((place, day)) is some(holder) {
    found.push(holder)
    place = holder
  }

  found
}

pub fn Model.place(edit self, item: Str, holder: Str?, start: Int, end: Int? = none) {
  if holder is not none { @last_loaded[item] = start }
  for day in start..(end else days + 1) {
    if holder is some(code) {
      @holders[(item, day)] = code
    } else {
      _ = @holders.swap_remove((item, day))
    }
  }
}

pub fn Model.may_load(self, item: Str, day: Int) -> Bool {
  every later in day..=days { not @holders.has((item, later)) }
}

pub fn Model.may_unload(self, item: Str, holder: Str, day: Int) -> Bool {
  @holders.get((item, days)) == holder and @last_loaded.get(item) is some(loaded) and loaded < day
}

fn Model.covers(self, notice: ModelNotice, box: Str) -> Bool {
  not notice.is_withdrawn and any day in notice.start..(notice.end else days + 1) {
    @around(box, day).has(notice.carrier)
  }
}

// ## Who is told

pub fn Model.notice(self, number: Int) -> ModelNotice {
  @notices.get(number) else panic("no such notice")
}

pub fn Model.sender_of(self, box: Str) -> Text { @senders.get(box) else panic("no such box") }

fn Model.stands(self, number: Int, box: Str) -> Bool {
  @told.get((number, box)) is some(told) and told.retraction is none
}

fn Model.tell(edit self, number: Int, box: Str, retraction: Retraction?) {
  @told[(number, box)] = Told { retraction, turn: @turn, posts_heard: @notice(number).posts.size }
  @once_told.add((box, @sender_of(box)))
  @owe(number, box)
}

fn Model.owe(edit self, number: Int, box: Str) {
  @owed.add((@sender_of(box), number))
  if not @stands(number, box) { @owed_retractions.add((@sender_of(box), number, box)) }
}

// Call this after whatever could change which boxes a notice covers.
pub fn Model.settle(edit self, why: Retraction) {
  for number in 1..=@notices.size {
    for box in boxes {
      is_covered = @covers(@notice(number), box)
      if is_covered != @stands(number, box) {
        @tell(number, box, if is_covered { none } else { why })
      }
    }
  }
}

pub fn Model.post(edit self, number: Int, post: Post) {
  if edit @notices.get(number) is some(notice) { notice.posts.push(Post { ..post, turn: @turn }) }
  for box in boxes {
    if @stands(number, box) { @tell(number, box, none) }
  }
}

pub fn Model.give(edit self, box: Str, sender: Str) {
  old_sender = @sender_of(box)
  if old_sender == sender { return }
  is_back = @once_told.has((box, sender))
  @senders[box] = sender
  for number in 1..=@notices.size {
    told = copy (@told.get((number, box)) else continue)
    @once_told.add((box, sender))
    if told.retraction is none or is_back {
      @told[(number, box)] = Told { ..told, turn: @turn, is_read: false }
      @owe(number, box)
    }

    _ = @lost.swap_remove((sender, number, box))
    if told.retraction is none or @owed_retractions.has((old_sender, number, box)) {
      @owed.add((old_sender, number))
      @lost.add((old_sender, number, box))
    }
  }
}

pub fn Model.mark_read(edit self, sender: Str, number: Int) {
  for box in @boxes_of(sender) {
    if edit @told.get((number, box)) is some(told) { told.is_read = true }
  }
}

// ## What people see

pub fn Model.standings(self, number: Int) -> List<Text> {
  boxes.filter_map(box => {
    told = try @told.get((number, box))
    word = if told.retraction is not none {
      "retracted"
    } else if told.is_read {
      "read"
    } else {
      "told"
    }

    some("{box} {word}")
  })
}

// The senders in the notice's list whose mail hasn't gone.
pub fn Model.marked(self, number: Int) -> Set<Text> {
  listed = boxes.filter(box => @told.has((number, box))).map(box => @sender_of(box))
  Set.of(listed.filter(sender => @owed.has((sender, number))))
}

pub fn Model.affected(self, sender: Str, number: Int) -> List<Text> {
  @boxes_of(sender).filter(box => @covers(@notice(number), box))
}

pub fn Model.boxes_of(self, sender: Str) -> List<Text> {
  boxes.filter(box => @sender_of(box) == sender)
}

// What one sender knows of one notice.
pub data Card {
  number: Int,
  boxes: List<(Text, Retraction?)>,
  messages: List<Text>,
  days_late: Int?,
  is_read: Bool,
}

fn Model.told_to(self, sender: Str, number: Int) -> List<(Text, Told)> {
  @boxes_of(sender).filter_map(box => @told.get((number, box)).map(told => (copy box, copy told)))
}

fn Model.heard_by(self, sender: Str, number: Int) -> List<Post> {
  @notice(number).posts[..(@told_to(sender, number).map(it => it.1.posts_heard).max() else 0)]
}

// Each notice starts with an estimate of five days.
fn estimate(posts: [Post]) -> Int { posts.filter_map(post => post.days_late).last() else 5 }

// The latest news comes first.
pub fn Model.cards(self, sender: Str) -> List<Card> {
  @notices.keys()
    .filter(number => not @told_to(sender, number).is_empty())
    .sorted_by(number => -(@told_to(sender, number).map(it => it.1.turn).max() else 0))
    .map(number => Card {
      number,
      boxes: @told_to(sender, number).map(((box, told)) => (box, told.retraction)),
      messages: @heard_by(sender, number).map(post => post.message),
      days_late: estimate(@heard_by(sender, number)),
      is_read: @told_to(sender, number).all(it => it.1.is_read),
    })
}

// Sends all the mail that a sender is owed. Each is its subject, and then its paragraphs.
pub fn Model.send_mail(edit self, sender: Str) -> List<List<Text>> {
  numbers = @notices.keys().filter(number => @owed.has((sender, number)))
  letters = numbers.map(number => @letter(sender, number))
  @owed.retain(it => it.0 != sender)
  @owed_retractions.retain(it => it.0 != sender)
  @lost.retain(it => it.0 != sender)
  letters
}

fn Model.letter(self, sender: Str, number: Int) -> List<Text> {
  (own, heard) = (@told_to(sender, number), @heard_by(sender, number))
  latest_turn = own.map(it => it.1.turn).max()
  post = heard.last_where(it => it.turn == latest_turn)
  has_lost = boxes.any(box => @lost.has((sender, number, box)))
  retracted = own.filter(it => it.1.retraction is not none)
  notice = @notice(number)
  is_over = retracted.size < own.size and notice.end is not none
  topic: Text = if retracted.size == own.size {
    "Retracted"
  } else if has_lost or retracted.any(it => it.1.turn == latest_turn) {
    "Correction"
  } else {
    post?.title else if is_over { "Past delay" } else { "Delay" }
  }

  var lines: List<Text> = ["{topic}: Typhoon {number}"]
  if is_over { lines.push("This delay is over.") }
  if has_lost {
    lines.push("A box that this notice was about is no longer registered to this address.")
  }

  for (box, told) in own {
    lines.push(match told.retraction {
      some(why) => "This doesn't apply to your box {box}. {why.explanation}"
      none if is_over => "This affected your box {box}."
      none => "This affects your box {box}."
    })
  }

  if retracted.size < own.size {
    span: Text = match notice.end {
      some(end) => "lasted from {in_manila(notice.start)} to {in_manila(end)}"
      none => "began on {in_manila(notice.start)}"
    }

    lines.push("The delay {span}, Philippine time (UTC+8).")
    lines.push("Our estimate of the delay is about {estimate(heard)} days.")
  }

  for earlier in heard.reversed() { lines.push("{earlier.title}: {earlier.message}") }
  lines + [
    "The notice, about {notice.carrier}: We're waiting it out.",
    "To follow your boxes, sign in or join with this address: https://app.example/my-boxes",
  ]
}

// Each of the model's days begins at noon UTC.
fn in_manila(day: Int) -> Text {
  if day == 0 { "31 January 2027 at 20:00" } else { "{day} February 2027 at 20:00" }
}
