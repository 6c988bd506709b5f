// All that a sender sees. It begins from access.own_boxes, and never looks into a carrier.
import server/backend { User }
import ./access
import ./state { State }

pub data MyBox { key code: Text, recipient: Text, destination: Text }
pub data Overview { email: Text, boxes: List<MyBox> }

export query overview(user: User, db: State) -> Overview {
  Overview {
    email: db.addresses.get(user.id) else "",
    boxes: access.own_boxes(db, user)
      .map(((code, box)) => MyBox { code, recipient: box.recipient, destination: box.destination }),
  }
}
