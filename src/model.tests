// A plain model of the app, which knows nothing of periods or tracing. It just writes down what
// held each thing on each day, and what each box's sender has been told. news.tests plays against
// it.
import time
import ../share/retractions { Retraction }
import ./helpers { feb }

// The last day stands for every later one too.
pub const days = 8
pub const today = 29
pub const boxes: List<Text> = ["A1", "A2", "B1"]

pub data Post { title: Text, message: Text, days_late: Int? = none, turn: Int = 0 }

pub data ModelNotice {
  carrier: Text,
  start: Int,
  end: Int?,
  is_withdrawn: Bool = false,
  posts: List<Post> = [],
}

// `turn` is when the box last had news. `posts_heard` stops growing once it has a retraction.
pub data Told { retraction: Retraction?, turn: Int, posts_heard: Int, is_read: Bool = false }

pub data Model {
  turn: Int = 0,
  holders: Map<(Text, Int), Text> = Map(),  // by item and day
  senders: Map<Text, Text> = Map.of([("A1", "ann"), ("A2", "ann"), ("B1", "bo")], it => it),
  once_told: Set<(Text, Text)> = Set(),  // each box that has had a notice, with each of its senders
  notices: Map<Int, ModelNotice> = Map(),
  told: Map<(Int, Text), Told> = Map(),  // by notice and box
  due: Map<Text, Int> = Map(),
  delivered: Map<Text, Int> = Map(),
  taken_off: Set<Text> = Set(),  // the boxes whose delivery took them off a pallet

  // What hasn't been mailed yet, by sender, notice and box.
  owed: Set<(Text, Int)> = Set(),
  owed_retractions: Set<(Text, Int, Text)> = Set(),
  lost: Set<(Text, Int, Text)> = Set(),

  // The same for due days and deliveries, by sender and box.
  owed_arrivals: Set<(Text, Text)> = Set(),
  owed_undoings: Set<Text> = Set(),
}

// ## Where things are

// What the item was inside on that day, with the innermost first.
pub fn Model.around(self, item: Str, day: Int) -> List<Text> {
  var found = List<Text>(), place = Text(item)
  while @holders.get((place, day)) is some(holder) {
    found.push(holder)
    place = holder
  }

  found
}

pub fn Model.place(edit self, item: Str, holder: Str?, start: Int, end: Int? = none) {
  for day in start..(end else days + 1) {
    if holder is some(code) {
      @holders[(item, day)] = code
    } else {
      _ = @holders.swap_remove((item, day))
    }
  }
}

pub fn Model.is_loaded_on(self, item: Str, day: Int) -> Bool {
  @holders.get((item, day)) is some(holder) and @holders.get((item, day - 1)) != holder
}

pub fn Model.may_load(self, item: Str, day: Int) -> Bool {
  not @delivered.has(item) and every later in day..=days { not @holders.has((item, later)) }
}

pub fn Model.may_unload(self, item: Str, holder: Str, day: Int) -> Bool {
  @holders.get((item, days)) == holder
    and every later in day..=days { not @is_loaded_on(item, later) }
}

pub fn Model.held(self, carrier: Str, day: Int) -> List<Text> {
  @holders.keys().filter(key => key.1 == day and @holders.get(key) == carrier).map(key => key.0)
}

// Each item is in the second carrier for as long as it would have stayed in the first.
pub fn Model.move_all(edit self, first: Str, second: Str, day: Int) {
  for item in @held(first, day) {
    var end = day
    while @holders.get((item, end)) == first { end += 1 }
    @place(item, second, day, end)
  }
}

fn Model.covers(self, notice: ModelNotice, box: Str) -> Bool {
  not notice.is_withdrawn and any day in notice.start..(notice.end else days + 1) {
    @around(box, day).has(notice.carrier)
  }
}

// ## Due days and deliveries

pub fn Model.set_due(edit self, box: Str, due: Int?) {
  if @due.get(box) != due { @owed_arrivals.add((@sender_of(box), box)) }
  if due is some(day) { @due[box] = day } else { _ = @due.swap_remove(box) }
}

pub fn Model.may_deliver(self, box: Str, day: Int) -> Bool {
  @may_load(box, day)
    or (@holders.get((box, days)) is some(pallet) and @may_unload(box, pallet, day))
}

pub fn Model.deliver(edit self, box: Str, day: Int) {
  if @holders.has((box, days)) { @taken_off.add(box) }
  @place(box, none, day)
  @delivered[box] = day
  @owed_arrivals.add((@sender_of(box), box))
}

pub fn Model.undo(edit self, box: Str) {
  delivered = @delivered.swap_remove(box) else panic("it wasn't delivered")
  last_holder = @around(box, delivered - 1).first()
  if @taken_off.swap_remove(box) { @place(box, last_holder, delivered) }

  @owed_arrivals.add((@sender_of(box), box))
  @owed_undoings.add(@sender_of(box))
}

// It's none once the box is delivered.
pub fn Model.expected(self, box: Str) -> Int? {
  if @delivered.has(box) { return none }
  due = try @due.get(box)
  due
    + @notices.values().filter(notice => @covers(notice, box)).sum(notice => estimate(notice.posts))
}

// ## Who is told

pub fn Model.notice(self, number: Int) -> ModelNotice {
  @notices.get(number) else panic("no such notice")
}

pub fn Model.sender_of(self, box: Str) -> Text { @senders.get(box) else panic("no such box") }

fn Model.stands(self, number: Int, box: Str) -> Bool {
  @told.get((number, box)) is some(told) and told.retraction is none
}

fn Model.tell(edit self, number: Int, box: Str, retraction: Retraction?) {
  @told[(number, box)] = Told { retraction, turn: @turn, posts_heard: @notice(number).posts.size }
  @once_told.add((box, @sender_of(box)))
  @owe(number, box)
}

fn Model.owe(edit self, number: Int, box: Str) {
  @owed.add((@sender_of(box), number))
  if not @stands(number, box) { @owed_retractions.add((@sender_of(box), number, box)) }
}

// Call this after whatever could change which boxes a notice covers.
pub fn Model.settle(edit self, why: Retraction) {
  for number in 1..=@notices.size {
    for box in boxes {
      is_covered = @covers(@notice(number), box)
      if is_covered != @stands(number, box) {
        @tell(number, box, if is_covered { none } else { why })
      }
    }
  }
}

pub fn Model.post(edit self, number: Int, post: Post) {
  if edit @notices.get(number) is some(notice) { notice.posts.push(Post { ..post, turn: @turn }) }
  for box in boxes {
    if @stands(number, box) { @tell(number, box, none) }
  }
}

pub fn Model.give(edit self, box: Str, sender: Str) {
  old_sender = @sender_of(box)
  if old_sender == sender { return }
  is_back = @once_told.has((box, sender))
  @senders[box] = sender
  if @due.has(box) or @delivered.has(box) or @owed_arrivals.has((old_sender, box)) {
    @owed_arrivals.add((old_sender, box))
    @owed_arrivals.add((sender, box))
  }

  for number in 1..=@notices.size {
    told = copy (@told.get((number, box)) else continue)
    @once_told.add((box, sender))
    if told.retraction is none or is_back {
      @told[(number, box)] = Told { ..told, turn: @turn, is_read: false }
      @owe(number, box)
    }

    _ = @lost.swap_remove((sender, number, box))
    if told.retraction is none or @owed_retractions.has((old_sender, number, box)) {
      @owed.add((old_sender, number))
      @lost.add((old_sender, number, box))
    }
  }
}

pub fn Model.mark_read(edit self, sender: Str, number: Int) {
  for box in @boxes_of(sender) {
    if edit @told.get((number, box)) is some(told) { told.is_read = true }
  }
}

// ## What people see

pub fn Model.standings(self, number: Int) -> List<Text> {
  boxes.filter_map(box => {
    told = try @told.get((number, box))
    word = if told.retraction is not none {
      "retracted"
    } else if told.is_read {
      "read"
    } else {
      "told"
    }

    some("{box} {word}")
  })
}

// The senders in the notice's list whose mail hasn't gone.
pub fn Model.marked(self, number: Int) -> Set<Text> {
  listed = boxes.filter(box => @told.has((number, box))).map(box => @sender_of(box))
  Set.of(listed.filter(sender => @owed.has((sender, number))))
}

pub fn Model.affected(self, sender: Str, number: Int) -> List<Text> {
  @boxes_of(sender).filter(box => @covers(@notice(number), box))
}

pub fn Model.boxes_of(self, sender: Str) -> List<Text> {
  boxes.filter(box => @sender_of(box) == sender)
}

// What one sender knows of one notice.
pub data Card {
  number: Int,
  boxes: List<(Text, Retraction?)>,
  messages: List<Text>,
  days_late: Int?,
  is_read: Bool,
}

fn Model.told_to(self, sender: Str, number: Int) -> List<(Text, Told)> {
  @boxes_of(sender).filter_map(box => @told.get((number, box)).map(told => (copy box, copy told)))
}

fn Model.heard_by(self, sender: Str, number: Int) -> List<Post> {
  @notice(number).posts[..(@told_to(sender, number).map(it => it.1.posts_heard).max() else 0)]
}

// Each notice starts with an estimate of five days.
fn estimate(posts: [Post]) -> Int { posts.filter_map(post => post.days_late).last() else 5 }

// The latest news comes first.
pub fn Model.cards(self, sender: Str) -> List<Card> {
  @notices.keys()
    .filter(number => not @told_to(sender, number).is_empty())
    .sorted_by(number => -(@told_to(sender, number).map(it => it.1.turn).max() else 0))
    .map(number => Card {
      number,
      boxes: @told_to(sender, number).map(((box, told)) => (box, told.retraction)),
      messages: @heard_by(sender, number).map(post => post.message),
      days_late: estimate(@heard_by(sender, number)),
      is_read: @told_to(sender, number).all(it => it.1.is_read),
    })
}

// Sends all the mail that a sender is owed. Each is as `read_letter` gives it.
pub fn Model.send_mail(edit self, sender: Str) -> List<List<Text>> {
  numbers = @notices.keys().filter(number => @owed.has((sender, number)))
  var letters = numbers.map(number => @letter(sender, number))
  if @arrival_letter(sender) is some(letter) { letters.push(letter) }
  @owed_arrivals.retain(it => it.0 != sender)
  @owed_undoings.retain(it => it != sender)
  @owed.retain(it => it.0 != sender)
  @owed_retractions.retain(it => it.0 != sender)
  @lost.retain(it => it.0 != sender)
  letters
}

fn Model.letter(self, sender: Str, number: Int) -> List<Text> {
  (own, heard) = (@told_to(sender, number), @heard_by(sender, number))
  latest_turn = own.map(it => it.1.turn).max()
  post = heard.last_where(it => it.turn == latest_turn)
  has_lost = boxes.any(box => @lost.has((sender, number, box)))
  retracted = own.filter(it => it.1.retraction is not none)
  notice = @notice(number)
  is_over = retracted.size < own.size and notice.end is not none
  topic: Text = if retracted.size == own.size {
    "Retracted"
  } else if has_lost or retracted.any(it => it.1.turn == latest_turn) {
    "Correction"
  } else {
    post?.title else if is_over { "Past delay" } else { "Delay" }
  }

  var lines: List<Text> = ["{topic}: Typhoon {number}"]
  if is_over { lines.push("This delay is over.") }
  if has_lost {
    lines.push("A box that this notice was about is no longer registered to this address.")
  }

  for (box, told) in own {
    verdict: Text = match told.retraction {
      some(why) => "This doesn't apply to your box {box}. {why.explanation}"
      none if is_over => "This affected your box {box}."
      none => "This affects your box {box}."
    }

    lines.push(match @delivered.get(box) {
      some(day) => "{verdict} It {delivery_text(day)}"
      none => if @expected(box) is some(day) { "{verdict} {expectation(day)}" } else { verdict }
    })
  }

  if retracted.size < own.size {
    span: Text = match notice.end {
      some(end) => "lasted from {in_manila(notice.start)} to {in_manila(end)}"
      none => "began on {in_manila(notice.start)}"
    }

    lines.push("The delay {span}, Philippine time (UTC+8).")
    lines.push(match estimate(heard) {
      0 => "No time was lost."
      late => "Our estimate of the delay is about {late} days."
    })
  }

  for earlier in heard.reversed() { lines.push("{earlier.title}: {earlier.message}") }
  lines + ["The notice, about {notice.carrier}: We're waiting it out."]
}

fn Model.arrival_letter(self, sender: Str) -> List<Text>? {
  with_news = boxes.filter(box => @owed_arrivals.has((sender, box)))
  if with_news.is_empty() { return none }
  own = with_news.filter(box => @sender_of(box) == sender)
  var lines: List<Text> = if own != with_news {
    ["Correction", "A box is no longer registered to this address."]
  } else if @owed_undoings.has(sender) {
    ["Correction"]
  } else if own.all(box => @delivered.has(box)) {
    ["Delivered"]
  } else {
    ["On the way"]
  }

  for box in own {
    outlook = @expected(box).map(expectation) else "We have no expected day for it."
    lines.push(match @delivered.get(box) {
      some(day) => "Your box {box} {delivery_text(day)}"
      none => "Your box {box} hasn't been delivered. {outlook}"
    })
  }

  lines
}

fn delivery_text(day: Int) -> Text {
  "was delivered on {in_manila(day)}, Philippine time (UTC+8)."
}

fn expectation(day: Int) -> Text {
  date = time.date(feb(day))
  verb = if day < today { "was" } else { "is" }
  "It {verb} expected on {date.day} {time.month_names[date.month - 1]} {date.year}."
}

// Each of the model's days begins at noon UTC.
fn in_manila(day: Int) -> Text {
  if day == 0 { "31 January 2027 at 20:00" } else { "{day} February 2027 at 20:00" }
}
