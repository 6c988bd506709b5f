import calls { Edit, ExportCall }
import tasks
import server/scenarios { TestClient, checkpoint, wait }
import ./helpers { correct, delay, feb, give, load, release, standings, unload }
import ./main { play }
import ./notices
import ./people { invited }
import ./scenes { aboard_without_a2 }

with scenarios

test "a release tells just the boxes that were inside, and follows each later record" {
  play(() => {
    (sam, mia) = aboard_without_a2()
    number = release(mia, delay("S1", 12, 15))
    expect standings(sam, number) == ["A1 told", "B1 told"]

    // Coming off afterward changes nothing, but having come off before does.
    sam.send(unload("P1", ["A1"], feb(20)))
    sam.send(unload("P1", ["B1"], feb(12)))
    expect standings(sam, number) == ["A1 told", "B1 retracted"]

    // It turns out that A2's pallet was aboard, and that the other wasn't.
    sam.send(load("C1", ["P2"], feb(8)))
    correct(sam, "P1", [("C2", 5, none)])
    expect standings(sam, number) == ["A1 retracted", "A2 told", "B1 retracted"]

    correct(sam, "C2", [("S1", 14, none)])
    expect standings(sam, number) == ["A1 told", "A2 told", "B1 retracted"]
  })
}

fn release_as_previewed(manager: TestClient, number: Int) -> ExportCall<()> {
  Server.releasing.release(number, Seen.of(manager.send(Server.notices.one(number)).preview))
}

// Changes a draft in one way, which leaves it covering the same boxes.
fn redraft(manager: TestClient, number: Int, make_edit: fn(edit Details)) {
  seen = manager.send(Server.drafts.to_edit(number))
  var changed = copy seen
  make_edit(edit changed)
  _ = manager.send(Server.drafts.change(number, Edit.of(seen, changed)))
}

type Meddling =
  | box_in
  | box_out
  | box_swapped
  | sender
  | carrier
  | start
  | end
  | no_end
  | headline
  | message
  | cause
  | days_late

test "nothing goes out if the draft, the boxes or a sender has changed since the preview" {
  meddling = Meddling.all[each(0..12)]
  play(() => {
    (sam, mia) = aboard_without_a2()
    number = mia.send(Server.drafts.add(delay("S1", 12, 15)))
    (stale, since) = (release_as_previewed(mia, number), checkpoint())
    match meddling {
      :box_in => sam.send(load("C1", ["P2"], feb(8)))
      :box_out => sam.send(unload("P1", ["A1"], feb(11)))
      :box_swapped => {
        correct(sam, "A1", [("P2", 1, none)])
        correct(sam, "A2", [("P1", 1, none)])
      }
      :sender => give(sam, "B1", "cy")
      :carrier => redraft(mia, number, draft => { draft.carrier = "C1" })
      :start => redraft(mia, number, draft => { draft.start = feb(13) })
      :end => redraft(mia, number, draft => { draft.end = feb(16) })
      :no_end => redraft(mia, number, draft => { draft.end = none })
      :headline => redraft(mia, number, draft => { draft.wording.headline = "Typhoon Bea" })
      :message => redraft(mia, number, draft => { draft.wording.message = "We've turned back." })
      :cause => redraft(mia, number, draft => { draft.wording.cause = :customs })
      :days_late => redraft(mia, number, draft => { draft.wording.days_late = 6 })
    }

    expect mia.send(stale) fails e and e.code == "changed_elsewhere"
    expect standings(sam, number).all(it => it.ends_with("previewed"))
    wait(30s)
    expect since.outgoing_calls("MAIL").is_empty()
    mia.send(release_as_previewed(mia, number))
  })
}

test "a loading that changes nobody's news doesn't hold up a release" {
  play(() => {
    (sam, mia) = aboard_without_a2()
    number = mia.send(Server.drafts.add(delay("S1", 12, 15)))
    previewed = release_as_previewed(mia, number)
    sam.send(load("C1", ["P2"], feb(15)))
    sam.send(unload("P1", ["A1"], feb(13)))
    mia.send(previewed)
    expect standings(sam, number) == ["A1 told", "B1 told"]
  })
}

test "a release that races with an unloading reaches the boxes that were previewed, or nobody" {
  play(() => {
    (sam, mia) = aboard_without_a2()
    number = mia.send(Server.drafts.add(delay("S1", 12, 15)))
    work = [
      (copy mia, release_as_previewed(mia, number)),
      (copy sam, unload("P1", ["B1"], feb(11))),
    ]
    simulate(only: [], () => {
      replies = tasks.map_index(2, i => work[i].0.post_call(work[i].1))
      expect replies[1].status() == 200
      expect standings(sam, number)
        == if replies[0].status() == 200 { ["A1 told", "B1 retracted"] } else { ["A1 previewed"] }
    })
  })
}

test "staff can't release, just one of two managers does, and then it's no longer a draft" {
  play(() => {
    ((sam, mia), details) = (aboard_without_a2(), delay("S1", 12, 15))
    managers = [mia, invited("max", :manager).0]
    number = managers[0].send(Server.drafts.add(details))
    call = release_as_previewed(sam, number)
    expect sam.send(call) fails e and e.kind is :forbidden
    simulate(only: [], () => {
      replies = tasks.map_index(2, i => managers[i].post_call(call))
      expect replies.count(reply => reply.status() == 200) == 1
    })

    expect managers[0].send(Server.drafts.discard(number, Seen.of(details))) fails e
      and e.message == "This notice has already been released."
    expect managers[0].send(
      Server.drafts.change(number, Edit.of(details, delay("C2", 1, 2)))
    ) fails e and e.message == "This notice has already been released."
  })
}

test "a release is saved whole, even if the server crashes or its disk fails" {
  play(() => {
    (sam, mia) = aboard_without_a2()
    number = mia.send(Server.drafts.add(delay("S1", 12, 15)))
    (call, same_key) = (release_as_previewed(mia, number), mia.with_header("idempotency-key", "k1"))
    _ = simulate(() => same_key.post_call(call))
    same_key.send(call)
    expect standings(sam, number) == ["A1 told", "B1 told"]
  })
}
