import calls { Edit }
import tasks
import server/scenarios { checkpoint, set_peer, stored_rows, wait }
import ./boxes
import ./follow_ups
import ./helpers { delay, feb, give, label_for, letters_to, release, updates_in }
import ./main { play }
import ./notices
import ./scenes { all_on_one_pallet }

with scenarios

test "updates that were posted in an outage arrive as one mail, and the next as another" {
  play(() => {
    (_, mia) = all_on_one_pallet()
    set_peer("smtp", :down)
    number = release(mia, delay("P1", 2, none))
    for message in ["One", "Two", "Three"] {
      mia.send(Server.follow_ups.post_update(number, message, none))
      wait(1m)
    }

    since = checkpoint()
    set_peer("smtp", :ok)
    wait(1h)
    for name in ["ann", "bo"] {
      expect letters_to(name, since).map(updates_in) == [["Three", "Two", "One"]]
    }

    later = checkpoint()
    mia.send(Server.follow_ups.post_update(number, "Four", none))
    for name in ["ann", "bo"] {
      expect letters_to(name, later).map(updates_in) == [["Four", "Three", "Two", "One"]]
    }
  })
}

test "news that comes while a mail is being sent gets one more, after it" {
  play(() => {
    ((_, mia), since) = (all_on_one_pallet(), checkpoint())
    set_peer("smtp", :slow(10s))
    number = release(mia, delay("P1", 2, none))
    wait(2s)
    set_peer("smtp", :ok)
    for message in ["One", "Two"] {
      mia.send(Server.follow_ups.post_update(number, message, none))
    }

    expect letters_to("bo", since).map(updates_in) == [[], ["Two", "One"]]
  })
}

test "a refused mail's 30 days count from its latest news" {
  (days, delivered) = each((29, 1), (31, 0))
  play(() => {
    (_, mia) = all_on_one_pallet()
    set_peer("smtp", :status(550))
    number = release(mia, delay("P1", 2, none))
    wait(24h * 20)
    mia.send(Server.follow_ups.post_update(number, "One", none))
    wait(24h * days)
    since = checkpoint()
    set_peer("smtp", :ok)
    wait(2h)
    expect letters_to("bo", since).size == delivered
  })
}

test "a loss is told once, though more news comes while that mail is being sent" {
  play(() => {
    (sam, mia) = all_on_one_pallet()
    number = release(mia, delay("P1", 2, none))
    wait(1m)
    since = checkpoint()
    set_peer("smtp", :slow(10s))
    give(sam, "A1", "cy")
    wait(2s)
    mia.send(Server.follow_ups.post_update(number, "One", none))
    expect letters_to("ann", since).map(it => it[0]) == ["Correction: Storm", "Update: Storm"]
  })
}

test "a box that's given away while its mail is being sent is taken back by the next" {
  play(() => {
    ((sam, mia), since) = (all_on_one_pallet(), checkpoint())
    set_peer("smtp", :slow(10s))
    _ = release(mia, delay("P1", 2, none))
    wait(2s)
    set_peer("smtp", :ok)
    give(sam, "B1", "cy")
    expect letters_to("bo", since).map(it => it[0]) == ["Delay: Storm", "Retracted: Storm"]
  })
}

test "news that comes during a mail's last try isn't given up with it" {
  written = with_news(none, ["B1"], feb(1))
  ending = Ending { is_taken: false, news_count: written.news_count }
  expect written.after(ending)?.is_given_up == true
  expect with_news(written, ["B1"], feb(1)).after(ending)?.is_given_up == false
}

test "whatever fails while people act at once, each sender's last mail has all of their news" {
  set_time_limit(3m)
  play(() => {
    ((sam, mia), since) = (all_on_one_pallet(), checkpoint())
    number = release(mia, delay("P1", 2, none))
    wait(1m)
    relabel = Server.boxes.relabel("B1", Edit.of(label_for("bo"), label_for("cy")))
    simulate(() => {
      _ = tasks.map_index(3, turn => {
        if turn == 1 { return sam.post_call(relabel) }
        mia.post_call(Server.follow_ups.post_update(number, "Number {turn}", none))
      })

      wait(1s)
    })

    wait(1h, jumps: 10)
    file = sam.send(Server.notices.one(number))
    posted = file.summary.bulletin.posts.filter_map(post => post.message).reversed()
    for box in file.boxes {
      letter = letters_to(box.sender, since).last() else panic("no mail")
      expect box.mark is none and updates_in(letter) == posted
      expect letter.has("This affects your box {box.code}.")
    }

    is_given_away = file.boxes[2].sender == "cy"
    expect (letters_to("bo", since).last()?.first() == "Retracted: Storm") == is_given_away
    expect stored_rows("unsent").is_empty()
  })
}

test "an envelope is saved as every release has saved it" {
  (envelope, number) = each(
    (Envelope.about_arrivals("bo@example.com"), 0),
    (Envelope.about_notice(7, "bo@example.com"), 7),
  )
  expect envelope.key() == (number, "bo@example.com") and envelope.job_owner() == "{number}"
  expect json.encode(envelope) == "\{\"address\":\"bo@example.com\",\"number\":{number}}"
}
