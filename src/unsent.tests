import server/scenarios { checkpoint, set_peer, wait }
import ./follow_ups
import ./helpers { letters_to, on_one_pallet, release, storm, updates_in }
import ./main { play }

with scenarios

test "updates that were posted in an outage arrive as one mail, and the next as another" {
  play(() => {
    (_, mia) = on_one_pallet()
    set_peer("smtp", :down)
    number = release(mia, storm())
    for message in ["One", "Two", "Three"] {
      mia.send(Server.follow_ups.post_update(number, message, none))
      wait(1m)
    }

    since = checkpoint()
    set_peer("smtp", :ok)
    wait(1h)
    for name in ["ann", "bo"] {
      expect letters_to(name, since).map(updates_in) == [["Three", "Two", "One"]]
    }

    later = checkpoint()
    mia.send(Server.follow_ups.post_update(number, "Four", none))
    for name in ["ann", "bo"] {
      expect letters_to(name, later).map(updates_in) == [["Four", "Three", "Two", "One"]]
    }
  })
}

test "news that comes while a mail is being sent gets one more, after it" {
  play(() => {
    ((_, mia), since) = (on_one_pallet(), checkpoint())
    set_peer("smtp", :slow(10s))
    number = release(mia, storm())
    wait(2s)
    set_peer("smtp", :ok)
    for message in ["One", "Two"] {
      mia.send(Server.follow_ups.post_update(number, message, none))
    }

    expect letters_to("bo", since).map(updates_in) == [[], ["Two", "One"]]
  })
}

test "a refused mail's 30 days count from its latest news" {
  (days, delivered) = each((29, 1), (31, 0))
  play(() => {
    (_, mia) = on_one_pallet()
    set_peer("smtp", :status(550))
    number = release(mia, storm())
    wait(24h * 20)
    mia.send(Server.follow_ups.post_update(number, "One", none))
    wait(24h * days)
    since = checkpoint()
    set_peer("smtp", :ok)
    wait(2h)
    expect letters_to("bo", since).size == delivered
  })
}
