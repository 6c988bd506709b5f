import calls { Edit, ExportCall }
import tasks
import server/scenarios { TestClient }
import ./boxes
import ./helpers { at_sea, correct, delay, feb, label_for, load, release, standings, unload }
import ./main { play }
import ./notices
import ./people { invited }

with scenarios

test "a release tells just the boxes that were inside, and follows each later record" {
  play(() => {
    (sam, mia) = (at_sea(), invited("mia", :manager).0)
    number = release(mia, delay("S1", 12, 15))
    expect standings(sam, number) == ["A1 told", "B1 told"]

    // Coming off afterward changes nothing, but having come off before does.
    sam.send(unload("P1", ["A1"], feb(20)))
    sam.send(unload("P1", ["B1"], feb(12)))
    expect standings(sam, number) == ["A1 told", "B1 retracted"]

    // It turns out that A2's pallet was aboard, and that the other wasn't.
    sam.send(load("C1", ["P2"], feb(8)))
    correct(sam, "P1", [("C2", 5, none)])
    expect standings(sam, number) == ["A1 retracted", "A2 told", "B1 retracted"]

    correct(sam, "C2", [("S1", 14, none)])
    expect standings(sam, number) == ["A1 told", "A2 told", "B1 retracted"]
  })
}

fn release_as_previewed(manager: TestClient, number: Int) -> ExportCall<()> {
  Server.releasing.release(number, Seen.of(manager.send(Server.notices.one(number)).preview))
}

test "nothing goes out if the words, the boxes or a sender has changed since the preview" {
  play(() => {
    (sam, mia, details) = (at_sea(), invited("mia", :manager).0, delay("S1", 12, 15))
    number = mia.send(Server.drafts.add(details))
    stale = release_as_previewed(mia, number)
    match each(0..3) {
      0 => sam.send(load("C1", ["P2"], feb(8)))
      1 => _ = sam.send(Server.boxes.relabel("B1", Edit.of(label_for("bo"), label_for("cy"))))
      else => {
        var reworded = copy details
        reworded.wording.headline = "Typhoon Bea"
        _ = mia.send(Server.drafts.change(number, Edit.of(details, reworded)))
      }
    }

    expect mia.send(stale) fails e and e.code == "changed_elsewhere"
    expect standings(sam, number).all(it => it.ends_with("previewed"))
    mia.send(release_as_previewed(mia, number))
  })
}

test "staff can't release, just one of two managers does, and then it's no longer a draft" {
  play(() => {
    (sam, details) = (at_sea(), delay("S1", 12, 15))
    managers = ["mia", "max"].map(name => invited(name, :manager).0)
    number = managers[0].send(Server.drafts.add(details))
    call = release_as_previewed(sam, number)
    expect sam.send(call) fails e and e.kind is :forbidden
    simulate(only: [], () => {
      replies = tasks.map_index(2, i => managers[i].post_call(call))
      expect replies.count(reply => reply.status() == 200) == 1
    })

    expect managers[0].send(Server.drafts.discard(number, Seen.of(details))) fails e
      and e.message == "This notice has already been released."
    expect managers[0].send(
      Server.drafts.change(number, Edit.of(details, delay("C2", 1, 2)))
    ) fails e and e.message == "This notice has already been released."
  })
}

test "a release is saved whole, even if the server crashes or its disk fails" {
  play(() => {
    (sam, mia) = (at_sea(), invited("mia", :manager).0)
    number = mia.send(Server.drafts.add(delay("S1", 12, 15)))
    (call, same_key) = (release_as_previewed(mia, number), mia.with_header("idempotency-key", "k1"))
    _ = simulate(() => same_key.post_call(call))
    same_key.send(call)
    expect standings(sam, number) == ["A1 told", "B1 told"]
  })
}
