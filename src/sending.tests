import server/scenarios {
  Behavior, PeerResponse, checkpoint, close, listen_at, mail_relay_address, move_clock, set_peer,
  set_peer_behavior, start, wait, write_bytes,
}
import ../share/marks { Mark }
import ./account { signed_in }
import ./helpers { correct, delay, letters_to, mentions, release }
import ./main { play }
import ./notices
import ./scenes { aboard_in_two_containers, aboard_without_a2 }

with scenarios

test "mail that the relay refused for a while goes once it's accepted again" {
  play(() => {
    (_, mia) = aboard_without_a2()
    set_peer("smtp", :status(550))
    _ = release(mia, delay("S1", 12, none))
    wait(10m)
    since = checkpoint()
    set_peer("smtp", :ok)
    wait(1h)
    expect letters_to("ann", since).size == 1
  })
}

test "mail outlasts an outage of four days" {
  play(() => {
    (_, mia) = aboard_without_a2()
    set_peer("smtp", :down)
    _ = release(mia, delay("S1", 12, none))
    wait(96h)
    since = checkpoint()
    set_peer("smtp", :ok)
    wait(1h)
    expect letters_to("ann", since).size == 1
  })
}

const troubles: List<PeerResponse> = [
  :down, :drop, :stall, :status(421), :status(452), :status(535), :status(550), :status(552),
  :status(554),
]

test "whatever is wrong with the relay for up to four weeks, everyone is mailed once it's over" {
  set_time_limit(3m)
  (trouble, duration) = (troubles[each(0..9)], each(1m, 24h * 28))
  play(() => {
    (sam, mia) = aboard_without_a2()
    _ = release(mia, delay("S1", 12, none))
    wait(1m)
    set_peer("smtp", trouble)
    correct(sam, "B1", [])
    correct(sam, "A2", [("P1", 1, none)])
    wait(duration)
    since = checkpoint()
    set_peer("smtp", :ok)
    wait(2h)
    ([ann], [bo]) = (letters_to("ann", since), letters_to("bo", since)) else panic("not one each")
    expect mentions(ann, "This affects your box A2.")
    expect mentions(bo, "This doesn't apply to your box B1.")
  })
}

test "a mail is dropped once it has been refused for 30 days, but never for an outage" {
  (trouble, delivered) = each((PeerResponse.status(550), 0), (PeerResponse.down, 1))
  play(() => {
    (_, mia) = aboard_without_a2()
    set_peer("smtp", trouble)
    _ = release(mia, delay("S1", 12, none))
    wait(24h * 32)
    since = checkpoint()
    set_peer("smtp", :ok)
    wait(2h)
    expect letters_to("ann", since).size == delivered
  })
}

test "mail to an address that's refused with 554 is given up after 30 days, and keeps its mark" {
  (days, delivered, mark) = each((29, 1, none), (35, 0, some(Mark.refused)))
  play(() => {
    (_, mia) = aboard_in_two_containers()
    set_peer_behavior("smtp", Behavior { response: :status(554), path: "bo@example.com" })
    number = release(mia, delay("S1", 12, none))
    wait(24h * days)
    since = checkpoint()
    set_peer("smtp", :ok)
    wait(2h)
    expect letters_to("bo", since).size == delivered
    expect signed_in("admin").send(Server.notices.one(number)).boxes.map(box => box.mark)
      == [none, none, mark]
  })
}

// What a relay answers when it takes a mail: to the connection, our greeting, our own address, the
// reader's address, the start of the text and its end.
const relay_steps: List<(Text, Text)> = [
  ("connection", "220 ready"), ("greeting", "250 hello"), ("sender", "250 ok"),
  ("address", "250 ok"), ("start of text", "354 go on"), ("text", "250 taken"),
]

const permanent_refusals: List<Text> = [
  "500 no", "550 no", "550 5.1.1 no such user", "550 5.4.1 rejected", "550 5.7.1 spam",
  "552 5.3.4 too large", "553 5.7.1 no", "554 no", "554 5.7.1 spam", "571 no",
]

const other_troubles: List<Text> = [
  "421 closing", "451 later", "530 5.7.0 sign in first", "534 5.7.9 sign in another way",
  "535 5.7.8 wrong password", "538 5.7.11 sign in over TLS",
]

test "a 35-day-old mail is given up just if the relay refuses its address or its text for good" {
  set_time_limit(3m)
  (last, trouble) = (each(0..6), (permanent_refusals + other_troubles)[each(0..16)])
  is_about_the_mail = match relay_steps[last].0 {
    "address" | "start of text" | "text" => true
    "sender" => trouble.ends_with("too large")  // The mail's size is given with our address.
    else => false
  }

  play(() => {
    (_, mia) = aboard_in_two_containers()
    set_peer("smtp", :down)
    _ = release(mia, delay("C2", 12, none))
    start(["SMTP=127.0.0.1:2525"])
    listen_at("relay", 2525)
    move_clock(24h * 35)
    for (_, reply) in relay_steps[..last] {
      expect not write_bytes("relay", "{reply}\r\n", 10s).is_closed()
    }

    _ = write_bytes("relay", "{trouble}\r\n", 10s)
    close("relay")
    wait(10s)

    since = checkpoint()
    set_peer("smtp", :ok)
    start(["SMTP={mail_relay_address("smtp")}"])
    wait(2h)
    is_given_up = is_about_the_mail and permanent_refusals.has(trouble)
    expect letters_to("bo", since).size == if is_given_up { 0 } else { 1 }
  })
}
