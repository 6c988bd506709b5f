import random
import test_tabs { css }
import server/scenarios { becomes_true, kill, move_clock, start, wait }
import ./account { joined }
import ./drafts { Details }
import ./notice { Event }
import ../share/period { Period }
import ./follow_ups
import ./helpers { correct, delay, feb, give, load, release, standings, unload }
import ./main { play }
import ./scenes { aboard_without_a2 }

with scenarios, test_tabs

test "a sender sees a notice once it's released, for just those of their boxes that it covers" {
  play(() => {
    (sam, mia) = aboard_without_a2()
    tab = joined("ann").open_tab("/")
    _ = mia.send(Server.drafts.add(delay("P2", 1, none)))
    _ = release(mia, delay("C2", 1, none))
    wait(15s)
    expect tab.is_visible("Good news: there are no delays to report.")

    number = release(mia, delay("S1", 12, none))
    expect becomes_true(15s, () => tab.is_visible("This affects your box A1 for Lola of ann."))
    expect tab.texts(css(".notice hgroup > *"))
      == ["Storm", "Bad weather · Ship S1", "Since Feb 12, 2027, 12:00 PM"]
    expect tab.texts(css(".box-card .badge")) == ["Delayed about 5 days", "No delays"]
    expect tab.texts(css(".stages li > span")) == ["P1", "C1", "S1", "P2", "Left C1", "Not yet"]
    expect not tab.received_text().contains("\"B1\"")

    tab.click("Mark Storm as read")
    expect not tab.is_visible("New") and standings(sam, number) == ["A1 read", "B1 told"]
  })
}

test "a correction brings a retraction, which outlasts a restart and gets no more updates" {
  play(() => {
    ((sam, mia), ann) = (aboard_without_a2(), joined("ann"))
    number = release(mia, delay("S1", 12, none))
    correct(sam, "A1", [("P2", 1, none)])
    wait(1m)
    mia.send(Server.follow_ups.post_update(number, "Still waiting", 9))
    kill()
    start([])

    tab = ann.open_tab("/")
    expect tab.texts(css(".retraction")) == [
      "This doesn't apply to your box A1 for Lola of ann. We corrected our loading records, and it was somewhere else at the time.",
    ]
    expect tab.texts(css(".badge")) == ["No delays", "No delays", "Retracted"]
    expect not tab.received_text().contains("Still waiting")
    expect joined("bo").open_tab("/", browser: "bo").is_visible("Still waiting")
  })
}

test "a sender follows a delay from its update to its end and its withdrawal" {
  play(() => {
    ((sam, mia), ann) = (aboard_without_a2(), joined("ann"))
    number = release(mia, delay("S1", 12, none))
    sam.send(load("C1", ["P2"], feb(20)))
    mia.send(Server.follow_ups.post_update(number, "Still waiting", 9))
    mia.send(Server.follow_ups.post_update(number, "No change", none))
    tab = ann.open_tab("/")
    expect tab.texts(css(".box-card .badge")) == ["Delayed about 9 days", "Delayed about 9 days"]

    mia.send(Server.follow_ups.end_delay(number, "Sailing", feb(18)))
    tab.reload()
    expect tab.texts(css(".box-card .badge")) == ["Was delayed about 9 days", "No delays"]
    expect tab.has_text(
      css(".retraction"),
      "A2 for Lola of ann. It was only loaded after the delay had ended.",
    )

    mia.send(Server.follow_ups.withdraw(number, "Wrong ship"))
    tab.click("Box A1")
    expect tab.has_text(css(".retraction"), "A1 for Lola of ann. We have withdrawn the notice.")
    expect tab.texts(css(".posts .message"))
      == ["Still waiting", "No change", "Sailing", "Wrong ship"]
  })
}

test "a sender has just the posts from before their box's retraction, whatever happens around it" {
  set_time_limit(2m)
  var rng = random.new(each(0..4))
  play(() => {
    (sam, mia) = aboard_without_a2()
    (names, senders) = (["bo", "cy"], [joined("bo"), joined("cy")])
    number = release(mia, delay("S1", 12, none))
    var posted = List<Text>(), heard = List<Text>(), is_aboard = true, owner = 0
    for turn in 0..40 {
      match rng.below(4) {
        0 => {
          posted.push("Post {turn}")
          mia.send(Server.follow_ups.post_update(number, "Post {turn}", none))
        }
        1 => {
          is_aboard = not is_aboard
          correct(sam, "B1", [(if is_aboard { "P1" } else { "P2" }, 1, none)])
        }
        2 => {
          owner = 1 - owner
          give(sam, "B1", names[owner])
        }
        else => move_clock(1m * (rng.below(21) - 10))
      }

      if is_aboard { heard = posted }
      shown = senders[owner].send(Server.my_boxes.overview()).notices[0].bulletin
      expect shown.posts.filter_map(post => post.message) == heard
    }
  })
}

test "a retraction that an older release saved has the posts up to its time" {
  events = [1, 2, 3].map(day => Event { step: :updated, author_id: "mia", at: feb(day) })
  Details { carrier, start: began, wording, .. } = delay("S1", 1, none)
  notice = Notice { carrier, period: Period { start: began }, wording, events }
  expect Alert { retraction: :elsewhere, news_at: feb(2) }.posts_heard(notice) == 2
}

test "news that comes while a notice is being read stays unread" {
  play(() => {
    ((sam, mia), ann) = (aboard_without_a2(), joined("ann"))
    number = release(mia, delay("S1", 12, none))
    read_it =
      Server.my_boxes.mark_read(number, ann.send(Server.my_boxes.overview()).notices[0].news_at)
    ann.send(read_it)
    wait(1m)
    match each(0..2) {
      0 => sam.send(unload("P1", ["A1"], feb(11)))
      else => mia.send(Server.follow_ups.post_update(number, "Still waiting", none))
    }

    ann.send(read_it)
    expect not ann.send(Server.my_boxes.overview()).notices[0].is_read
  })
}

test "someone else's box looks just like one that doesn't exist" {
  play(() => {
    (_, tab) = (aboard_without_a2(), joined("ann").open_tab("/"))
    tab.visit(each("/my-boxes/B1", "/my-boxes/X9", "/my-boxes/P1"))
    expect tab.is_visible("You have no box with that code.")
  })
}

test "the latest news comes first, and a box's badge is for the delay that's still going on" {
  play(() => {
    ((sam, mia), ann) = (aboard_without_a2(), joined("ann"))
    ongoing = release(mia, delay("S1", 12, none))
    wait(1m)
    over = release(mia, delay("C1", 6, 7))
    for number in [ongoing, over] { ann.send(Server.my_boxes.mark_read(number, feb(40))) }
    tab = ann.open_tab("/")
    expect tab.texts(css(".notice .badge")) == ["Was delayed about 5 days", "Delayed about 5 days"]
    expect tab.texts(css(".box-card .badge"))
      == ["Delayed about 5 days", "Was delayed about 5 days"]
    expect not tab.is_visible("New")

    // News of just one of a notice's two boxes makes it unread.
    correct(sam, "A1", [("P1", 8, none)])
    expect ann.send(Server.my_boxes.overview()).notices.map(it => it.is_read) == [false, true]
  })
}
