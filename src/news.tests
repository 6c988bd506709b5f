// Plays random days of work against the real server, and against the model in model.tests. The
// model says which calls are accepted, and after each, all that the senders see and are mailed,
// and which mail the staff see as held up.
import calls { Edit, ExportCall }
import random
import time
import server/scenarios { Checkpoint, TestClient, checkpoint, set_peer, wait }
import ../share/marks { Mark }
import ./account { joined }
import ./arrival { Arrival, Forecast }
import ./boxes { Label }
import ./cargo
import ./cargo_file
import ./due_days
import ./follow_ups
import ./helpers {
  correct, delay, deliver, feb, label_for, load, move_all, read_letter, refuse, release, set_due,
  standings, undo, unload,
}
import ./main { play }
import ./model { Card, days, Model, ModelNotice, Post }
import ./my_boxes
import ./notices
import ./overdue
import ./scenes { nothing_loaded }

const items: List<Text> = ["A1", "A2", "B1", "P1", "P2", "C1", "C2"]
const carriers: List<Text> = ["P1", "P2", "C1", "C2", "S1", "S2"]

// Cy never joins, so she only has her mail.
const senders: List<Text> = ["ann", "bo", "cy"]

fn pick(edit rng: random.Rng, choices: [Text]) -> Text { choices[rng.below(choices.size)] }

fn pick_holder(edit rng: random.Rng, item: Str) -> Text {
  match item[0] {
    'C' => pick(edit rng, ["S1", "S2"])
    'P' => pick(edit rng, ["C1", "C2"])
    else => pick(edit rng, ["P1", "P2"])
  }
}

// A call that isn't fair has to be refused with a reason, and not by one of the rules.
fn attempt(client: TestClient, call: ExportCall<()>, is_fair: Bool) -> Bool {
  if is_fair { client.send(call) } else { expect client.send(call) fails e and e.kind is :invalid }
  is_fair
}

fn load_unload_or_correct(edit world: Model, edit rng: random.Rng, sam: TestClient) {
  (item, day) = (pick(edit rng, items), rng.below(days))
  holder = pick_holder(edit rng, item)
  match rng.below(3) {
    0 => if attempt(sam, load(holder, [item], feb(day)), world.may_load(item, day)) {
      world.place(item, holder, day)
    }
    1 => if attempt(sam, unload(holder, [item], feb(day)), world.may_unload(item, holder, day)) {
      world.place(item, none, day)
    }
    else => {
      (start, next) = (rng.below(day + 1) - 1, pick_holder(edit rng, item))
      end = if world.delivered.has(item) { some(day + 1) } else { none }
      stays: List<(Str, Int, Int?)> = [(holder, start, day), (next, day, end)]
      if world.delivered.get(item) is some(delivered) and delivered <= day {
        expect correct(sam, item, stays) fails e and e.kind is :invalid
        return
      }

      correct(sam, item, stays) catch e {
        expect e.message == "Nothing has been changed."
        return
      }

      world.place(item, none, -1)
      world.place(item, holder, start, day)
      world.place(item, next, day, end)
    }
  }

  world.settle(:elsewhere)
}

// A carrier is usually asked to move its load to the other one of its kind.
fn move_a_load(edit world: Model, edit rng: random.Rng, sam: TestClient) {
  (first, day) = (pick(edit rng, carriers), rng.below(days))
  alike = carriers.filter(code => code[0] == first[0] and code != first)
  second = pick(edit rng, if rng.below(8) == 0 { carriers } else { alike })
  (held, call) = (world.held(first, day), move_all(first, second, feb(day)))
  if alike.has(second)
      and not held.is_empty()
      and held.all(item => not world.is_loaded_on(item, day)) {
    expect sam.send(call) == held.size
    world.move_all(first, second, day)
    world.settle(:elsewhere)
  } else {
    expect sam.send(call) fails e and e.kind is :invalid
  }
}

// The new label may have the same address as the old one.
fn relabel(edit world: Model, edit rng: random.Rng, sam: TestClient) {
  (box, sender) = (pick(edit rng, model.boxes), pick(edit rng, senders))
  seen = sam.send(Server.cargo_file.summary(box)).label else panic("a box has a label")
  label = Label {
    ..label_for(sender),
    email: "{sender}@Example.com",
    destination: "Town {world.turn}",
    due: seen.due,
  }

  _ = sam.send(Server.boxes.relabel(box, Edit.of(seen, label)))
  world.give(box, sender)
}

fn change_due_days(edit world: Model, edit rng: random.Rng, sam: TestClient) {
  day = model.today - 12 + 3 * rng.below(6)
  if rng.below(2) == 0 {
    (box, due) = (pick(edit rng, model.boxes), if rng.below(2) == 0 { some(day) } else { none })
    set_due(sam, box, due.map(it => time.date(feb(it))))
    world.set_due(box, due)
  } else {
    carrier = pick(edit rng, carriers)
    inside = model.boxes.filter(box => world.around(box, days).has(carrier))
    expect sam.send(Server.due_days.set_inside(carrier, time.date(feb(day)))) == inside.size
    for box in inside { world.set_due(box, day) }
  }
}

fn deliver_or_undo(edit world: Model, edit rng: random.Rng, sam: TestClient) {
  (box, day) = (pick(edit rng, model.boxes), rng.below(days + 1))
  if rng.below(2) == 0 {
    batch = Set.of([box, pick(edit rng, model.boxes)]).into_list()
    if attempt(sam, deliver(batch, feb(day)), batch.all(it => world.may_deliver(it, day))) {
      for code in batch { world.deliver(code, day) }
    }
  } else if attempt(
    sam,
    undo(box, feb(world.delivered.get(box) else day)),
    world.delivered.has(box),
  ) {
    world.undo(box)
  }

  world.settle(:elsewhere)
}

fn release_one(edit world: Model, edit rng: random.Rng, mia: TestClient) {
  (carrier, day, number) = (pick(edit rng, carriers), rng.below(days), world.notices.size + 1)
  end = if rng.below(2) == 0 { some(day + 1) } else { none }
  expect release(mia, delay(carrier, day, end, headline: "Typhoon {number}")) == number
  world.notices[number] = ModelNotice { carrier, start: day, end }
  world.settle(:elsewhere)
}

fn follow_up(edit world: Model, edit rng: random.Rng, mia: TestClient) {
  (number, day) = (1 + rng.below(world.notices.size), rng.below(days))
  message: Text = "Message {world.turn}"
  var notice = world.notice(number), post = Post { title: "Update", message }
  is_out = not notice.is_withdrawn
  match rng.below(5) {
    0 => {
      if not attempt(mia, Server.follow_ups.withdraw(number, message), is_out) { return }
      notice.is_withdrawn = true
      post.title = "Withdrawn"
    }
    1 | 2 => {
      is_fair = is_out and notice.end is none and notice.start < day
      post.days_late = if day >= 6 { some(day) } else if day >= 4 { some(0) } else { none }
      call = Server.follow_ups.end_delay(number, message, feb(day), post.days_late)
      if not attempt(mia, call, is_fair) { return }

      notice.end = day
      post.title = "Moving again"
    }
    else => {
      post.days_late = if day >= 2 { some(day) } else { none }
      if not attempt(mia, Server.follow_ups.post_update(number, message, post.days_late), is_out) {
        return
      }
    }
  }

  world.notices[number] = notice
  world.post(number, post)
  world.settle(if world.notice(number).is_withdrawn { :withdrawn } else { :after_the_end })
}

fn arrival_of(world: Model, box: Str) -> Arrival {
  if world.delivered.get(box) is some(day) { return :delivered(feb(day)) }
  day = world.expected(box) else return :unknown
  :expected(Forecast {
    day: time.date(feb(day)),
    may_be_later: false,
    is_overdue: day < model.today,
  })
}

fn check_screen(world: Model, name: Str, sender: TestClient) {
  overview = sender.send(Server.my_boxes.overview())
  expect overview.boxes.map(box => box.code) == world.boxes_of(name)
  for box in overview.boxes {
    expect box.arrival == arrival_of(world, box.code)
    for day in -1..=days {
      legs = box.legs.filter(leg => leg.period.has(feb(day))).sorted_by(leg => Int(leg.kind))
      expect legs.map(leg => leg.carrier) == world.around(box.code, day)
    }
  }

  cards = overview.notices.map(shown => Card {
    number: shown.number,
    boxes: shown.boxes.map(box => (box.code, box.retraction)),
    messages: shown.bulletin.posts.filter_map(post => post.message),
    days_late: shown.bulletin.days_late,
    is_read: shown.is_read,
  })

  expect cards == world.cards(name)
}

type Relay = working | down | refusing(Text)

fn Relay.takes(self, name: Str) -> Bool {
  match self {
    :working => true
    :down => false
    :refusing(refused) => name != refused
  }
}

// Breaks a relay that works. Otherwise it mends it, and waits for the mail that was held up.
fn change_relay(edit relay: Relay, edit rng: random.Rng) {
  if relay is not :working {
    relay = :working
    set_peer("smtp", :ok, optional: true)
    wait(15m, jumps: 10)
  } else if rng.below(2) == 0 {
    relay = :down
    set_peer("smtp", :down, optional: true)
  } else {
    name = pick(edit rng, senders)
    refuse(name)
    relay = :refusing(name)
  }
}

fn check_mail(edit world: Model, since: Checkpoint, relay: Relay) {
  var count = 0
  for name in senders {
    letters: List<List<Text>> = if relay.takes(name) { world.send_mail(name) } else { [] }
    expect since.outgoing_calls("MAIL {name}@example.com").map(read_letter).sorted()
      == letters.sorted()
    count += letters.size
  }

  expect since.outgoing_calls("MAIL").size == count
}

fn check_marks(world: Model, number: Int, sam: TestClient, relay: Relay) {
  (file, marked) = (sam.send(Server.notices.one(number)), world.marked(number))
  mark = if relay is :down { Mark.waiting } else { Mark.refused }
  for box in file.boxes {
    expect box.mark == if marked.has(box.sender) { some(mark) } else { none }
  }

  counts = (file.summary.mail.waiting, file.summary.mail.refused)
  expect counts == if relay is :down { (marked.size, 0) } else { (0, marked.size) }
}

// This goes by the mail alone, and not by the model's rules for sending it. Someone who believes
// their latest mail about each notice has to be right about which boxes it affects.
fn check_beliefs(world: Model, name: Str, start: Checkpoint) {
  letters = start.outgoing_calls("MAIL {name}@example.com").map(read_letter)
  for number, _ in world.notices {
    latest: List<Text> = letters.last_where(it => it[0].ends_with(": Typhoon {number}")) else []
    believed = model.boxes.filter(box => {
      latest.any(
        it => it.starts_with("This affects your box {box}.")
          or it.starts_with("This affected your box {box}.")
      )
    })

    expect believed == world.affected(name, number)
  }
}

// Likewise, the latest mail to name a box has to be right about whether it has arrived. That's of
// the mail since it last came to its sender, since losing it took back any that came before.
fn check_belief_of_arrival(world: Model, box: Str, given: Checkpoint) {
  letters = given.outgoing_calls("MAIL {world.sender_of(box)}@example.com").map(read_letter)
  naming = letters.flat_map(letter => letter.filter(it => it.contains(" box {box}")))
  expect (naming.last() else "").contains("was delivered") == world.delivered.has(box)
}

test "after any day's work, each sender sees and is mailed just what a plain model says"
    with scenarios {
  set_time_limit(5m)
  var rng = random.new(each(0..12))
  has_troubles = each(false, true)
  play(() => {
    (sam, mia) = nothing_loaded()
    _ = sam.send(Server.cargo.add_carrier(:ship, "S2"))
    members = [joined("ann"), joined("bo")]
    start = checkpoint()
    var world = Model {}, relay = Relay.working
    var given = Map<Text, Checkpoint>()
    for turn in 0..177 {
      world.turn = turn
      (since, owners) = (checkpoint(), copy world.senders)
      match rng.below(if has_troubles { 26 } else { 20 }) {
        _ if turn % 4 == 3 and rng.below(3) == 0 => change_due_days(edit world, edit rng, sam)
        _ if turn % 4 == 3 => deliver_or_undo(edit world, edit rng, sam)
        _ if turn % 8 == 1 => move_a_load(edit world, edit rng, sam)
        20..=22 => change_relay(edit relay, edit rng)
        0..=10 => load_unload_or_correct(edit world, edit rng, sam)
        11..=13 if not world.notices.is_empty() => follow_up(edit world, edit rng, mia)
        11..=15 => release_one(edit world, edit rng, mia)
        16 | 17 | 23..=25 => relabel(edit world, edit rng, sam)
        else => {
          (reader, number) = (rng.below(2), 1 + rng.below(world.notices.size + 1))
          members[reader].send(Server.my_boxes.mark_read(number, feb(40)))
          world.mark_read(senders[reader], number)
        }
      }

      wait(5s)
      for name in senders {
        if relay.takes(name) { check_beliefs(world, name, start) }
      }

      for box, sender in world.senders {
        if owners.get(box) != sender { given[box] = since }
        if relay.takes(sender) {
          check_belief_of_arrival(world, box, given.get(box) else start)
        }
      }

      check_mail(edit world, since, relay)
      for reader, member in members { check_screen(world, senders[reader], member) }
      expect sam.send(Server.overdue.count())
        == model.boxes.count(box => world.expected(box) is some(day) and day < model.today)
      for number, _ in world.notices {
        expect standings(sam, number) == world.standings(number)
        check_marks(world, number, sam, relay)
      }
    }

    expect not world.told.is_empty()
  })
}
