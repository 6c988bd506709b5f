import server/saved_state
import server/scenarios { checkpoint, set_peer, start, wait }
import ./follow_ups
import ./helpers { delay, letters_to, release, updates_in }
import ./main { play_on }
import ./scenes { all_on_one_pallet }

with scenarios

// With COPIES set, the server first finds that many of an older release's jobs for Bo.
fn after_older_release() -> u8 {
  copies = Env.get("COPIES")?.to_int() else 0
  leave_former_jobs(copies) catch e { panic("{e}") }
  main.main()
}

fn leave_former_jobs(copies: Int) {
  if copies == 0 { return }
  with saved_state.Store = database.open(state.store_options) {
    database.change(rules.no_caller(), (_, tx) => {
      for _ in 0..copies {
        FormerOutbox {}.add(edit tx, "1", Envelope.about_notice(1, "bo@example.com"))
      }
    })

    database.close()
  }
}

test "mail that an older release left waiting still goes, once, with any news since" {
  play_on(after_older_release, () => {
    (_, mia) = all_on_one_pallet()
    number = release(mia, delay("P1", 2, none))
    wait(1m)
    since = checkpoint()
    start(["COPIES=3"])
    expect letters_to("bo", since).map(it => it[0]) == ["Delay: Storm"]

    set_peer("smtp", :down)
    start(["COPIES=3"])
    mia.send(Server.follow_ups.post_update(number, "One", none))
    later = checkpoint()
    set_peer("smtp", :ok)
    start(["COPIES=0"])
    wait(1h)
    expect letters_to("bo", later).map(updates_in) == [["One"]]
  })
}
