// What the scenes share.
import server/scenarios { TestClient }
import ./boxes { Label }

pub fn label_for(sender: Str) -> Label {
  Label {
    sender,
    email: "{sender}@example.com",
    recipient: "Lola of {sender}",
    destination: "Cebu",
  }
}

pub fn add_box(staff: TestClient, code: Str, sender: Str) {
  _ = staff.send(Server.boxes.add(label_for(sender), code))
}
