// Plays random days of work against the real server, and against a model that knows nothing of
// periods or tracing. It just writes down what held each thing on each day.
import random
import server/scenarios { TestClient }
import ./follow_ups
import ./helpers { correct, delay, feb, load, release, standings, stocked, unload }
import ./main { play }
import ./people { invited }

const days = 8
const boxes: List<Text> = ["A1", "A2", "B1"]
const items: List<Text> = ["A1", "A2", "B1", "P1", "P2", "C1", "C2"]
const carriers: List<Text> = ["P1", "P2", "C1", "C2", "S1"]

data ModelNotice {
  carrier: Text,
  start: Int,
  end: Int?,
  is_withdrawn: Bool = false,
  ever_told: Set<Text> = Set(),
}

// The last day stands for every later one too.
data Model { holders: Map<(Text, Int), Text> = Map(), notices: List<ModelNotice> = [] }

fn Model.covers(self, notice: ModelNotice, box: Str) -> Bool {
  for day in notice.start..(notice.end else days + 1) {
    var place = Text(box)
    while @holders.get((place, day)) is some(holder) {
      if holder == notice.carrier { return not notice.is_withdrawn }
      place = holder
    }
  }

  false
}

fn Model.place(edit self, item: Str, holder: Str?, start: Int, end: Int? = none) {
  for day in start..(end else days + 1) {
    if holder is some(code) {
      @holders[(item, day)] = code
    } else {
      _ = @holders.swap_remove((item, day))
    }
  }
}

fn pick(edit rng: random.Rng, choices: [Text]) -> Text { choices[rng.below(choices.size)] }

fn pick_holder(edit rng: random.Rng, item: Str) -> Text {
  match item[0] {
    'C' => "S1"
    'P' => pick(edit rng, ["C1", "C2"])
    else => pick(edit rng, ["P1", "P2"])
  }
}

fn move_something(edit model: Model, edit rng: random.Rng, sam: TestClient) {
  (item, day) = (pick(edit rng, items), rng.below(days))
  holder = pick_holder(edit rng, item)
  match rng.below(3) {
    0 => {
      is_free = every later in day..=days { not model.holders.has((item, later)) }
      expect is_free != (sam.send(load(holder, [item], feb(day))) fails _)
      if is_free { model.place(item, holder, day) }
    }
    1 => if sam.post_call(unload(holder, [item], feb(day))).status() == 200 {
      model.place(item, none, day)
    }
    else => {
      (start, next) = (rng.below(day + 1) - 1, pick_holder(edit rng, item))
      correct(sam, item, [(holder, start, day), (next, day, none)]) catch e {
        expect e.message == "Nothing has been changed."
      }

      model.place(item, none, -1)
      model.place(item, holder, start, day)
      model.place(item, next, day)
    }
  }
}

fn manage_notices(edit model: Model, edit rng: random.Rng, mia: TestClient) {
  (position, day) = (rng.below(model.notices.size + 2), rng.below(days))
  if position >= model.notices.size {
    (carrier, end) =
      (pick(edit rng, carriers), if rng.below(2) == 0 { some(day + 1) } else { none })
    _ = release(mia, delay(carrier, day, end))
    model.notices.push(ModelNotice { carrier, start: day, end })
  } else if rng.below(3) == 0 {
    _ = mia.post_call(Server.follow_ups.withdraw(position + 1, "A mistake"))
    model.notices[position].is_withdrawn = true
  } else if mia.post_call(Server.follow_ups.end_delay(position + 1, "Over", feb(day))).status()
      == 200 {
    model.notices[position].end = day
  }
}

test "after any day's work, each sender stands told or retracted just as a plain model says"
    with scenarios {
  set_time_limit(2m)
  var rng = random.new(each(0..12))
  play(() => {
    (sam, mia) = (stocked(), invited("mia", :manager).0)
    var model = Model {}
    for _ in 0..70 {
      if rng.below(6) == 0 {
        manage_notices(edit model, edit rng, mia)
      } else {
        move_something(edit model, edit rng, sam)
      }

      for position in 0..model.notices.size {
        covered = boxes.filter(box => model.covers(model.notices[position], box))
        model.notices[position].ever_told.extend(covered)
        expected = boxes
          .filter(box => model.notices[position].ever_told.has(box))
          .map(box => if covered.has(box) { "{box} told" } else { "{box} retracted" })
        expect standings(sam, position + 1) == expected
      }
    }

    expect model.notices.any(notice => not notice.ever_told.is_empty())
  })
}
