import test_tabs { css }
import server/scenarios { TestClient }
import ./account { joined }
import ./helpers { add_box, label_for }
import ./main { play }
import ./my_boxes
import ./people { invited }

with scenarios

fn box_codes(sender: TestClient) -> List<Text> {
  sender.send(Server.my_boxes.overview()).boxes.map(box => box.code)
}

test "a box waits for its sender to join, however their address was written" with test_tabs {
  play(() => {
    office = invited("sam", :staff).0.open_tab("/cargo")
    office.click("New box")
    office.type("Code", "bb-1")
    office.type("Sender", "Ann Reyes")
    office.type("Sender's email", "ANN@Example.com")
    office.type("Recipient", "Lola Nena")
    office.type("Destination", "Iloilo")
    office.click("Register")
    expect office.has_text(css("tbody tr"), "Ann Reyes")

    home = joined("ann").open_tab("/", browser: "ann")
    expect home.texts(css(".box-card hgroup > *")) == ["For Lola Nena", "Iloilo · BB-1"]
    expect joined("bo")
      .open_tab("/", browser: "bo")
      .has_text(css(".empty"), "give us bo@example.com")
  })
}

test "a corrected address gives the box to its real sender, who may have been invited" {
  play(() => {
    (sam, ann, bo) = (invited("sam", :staff).0, joined("ann"), invited("bo").0)
    add_box(sam, "B1", "ann")
    expect box_codes(ann) == ["B1"] and box_codes(bo) == []
    correction = Server.boxes.relabel("B1", Edit.of(label_for("ann"), label_for("bo")))
    expect ann.send(correction) fails e and e.kind is :forbidden
    _ = sam.send(correction)
    expect box_codes(ann) == [] and box_codes(bo) == ["B1"]

    stale = Server.boxes.relabel("B1", Edit.of(label_for("ann"), label_for("cy")))
    expect sam.send(stale) fails e and e.code == "changed_elsewhere"
  })
}

// A release's preview lists addresses with tabs and line breaks between them.
test "a box with a bad address isn't registered" {
  email = each("ann", "ann@example.com\nB2\tbo@example.com", "\"a\tb\"@example.com")
  play(() => {
    sam = invited("sam", :staff).0
    expect sam.send(Server.boxes.add(Label { ..label_for("ann"), email }, "B1")) fails e
      and e.message.contains("Enter an email address")
    add_box(sam, "B1", "ann")
  })
}

// The second has a space of no width, as a pasted address may.
test "a box isn't given to an address that nobody can join with" {
  email = each("ann@gmail", "ann\u{200B}@example.com", "roſa@example.com")
  play(() => {
    sam = invited("sam", :staff).0
    expect sam.send(Server.boxes.add(Label { ..label_for("ann"), email }, "B1")) fails e
      and e.kind is :invalid
  })
}

const local_parts: List<Text> = [
  "ann",
  "Ann.B+1",
  "a..b",
  "PEÑA",
  "roſa",
  "\u{212A}im",
  "οδος",
  "a\u{200B}b",
  "a\u{AD}b",
  "a b",
  "a!b",
  "",
  "a".repeat(65),
]

const domains: List<Text> = [
  "example.com",
  "Example.PH",
  "müller.de",
  "gmail",
  "example.com.",
  "example..com",
  "[10.0.0.1]",
  "example.com\u{200B}",
  "ſite.com",
  "-x.com",
  "",
]

test "a label takes just the addresses that an account can have" {
  local_part = local_parts[each(0..13)]
  play(() => {
    sam = invited("sam", :staff).0
    for position, domain in domains {
      email: Text = "{local_part}@{domain}"
      labeling = Server.boxes.add(Label { ..label_for("ann"), email }, "B{position}")
      inviting = Server.people.invite("Ann", email, :sender)
      expect (email, sam.post_call(labeling).status()) == (email, sam.post_call(inviting).status())
    }
  })
}
