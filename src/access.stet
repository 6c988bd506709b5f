// Who may see and do what. An export that takes `Staff` is closed to senders, and asks here for any
// other test of who the user is. Behind those, `State.rules` tests who made each change, and Stet's
// `members` tests who may change an account.
import calls
import server/backend { Staff, User }
import server/members
import server/private_rows { Private }
import ./notice { Notice, Status }
import ./roles { Role }
import ./state { Box, State }

// The page asks for these, so that it offers only what the server would allow.
pub data Powers { is_staff: Bool, is_manager: Bool, is_admin: Bool }

pub fn powers(user: User) -> Powers {
  Powers {
    is_staff: user.role >= Role.staff.rank(),
    is_manager: user.role >= Role.manager.rank(),
    is_admin: is_admin(user.role),
  }
}

// Returns the boxes that were sent from the user's address, with their codes.
pub fn own_boxes(db: State, user: User) -> List<(Text, Box)> {
  claim every code: Text {
    result.any(own => own.0 == code) == is_sender(db, user, code)
  }

  claim every own in result { label(db, own.0) == own.1 }

  address = db.addresses.get(user.id) else return []
  reader = private_rows.read_as(address)
  codes = db.boxes.all_with_key(it => it.owner, address).keys()
  var boxes = List<(Text, Box)>()
  for done, code in codes {
    invariant every other: Text {
      boxes.any(own => own.0 == other) == (codes[..done].has(other) and is_sender(db, user, other))
    }

    invariant every own in boxes { label(db, own.0) == own.1 }

    if db.boxes.get(code) is some(stored) and stored.read(reader) is some(box) {
      boxes.push((code, box))
    }
  }

  boxes
}

pub spec fn is_sender(db: State, user: User, code: Str) -> Bool {
  db.boxes.row(code) is some(stored) and db.addresses.row(user.id) == stored.owner
}

pub spec fn label(db: State, code: Str) -> Box? {
  stored = try db.boxes.row(code)
  stored.read(private_rows.read_as(stored.owner))
}

// Only an export that's closed to senders has a Staff to pass.
pub fn box_for_staff(_: Staff, stored: Private<Box>) -> Box {
  stored.read(private_rows.read_as(stored.owner)) else panic("an owner can read their own row")
}

pub fn is_admin(rank: Int) -> Bool { rank >= Role.admin.rank() }

pub fn check_admin(rank: Int) {
  if not is_admin(rank) { fail calls.forbidden("Only an admin can do that.") }
}

pub fn check_may_give_roles(rank: Int) {
  if not is_admin(rank) { fail calls.forbidden("You aren't allowed to do that.") }
}

// Each can change those of a lower rank, and admins can also demote or disable each other. Nobody
// can change their own account, so an admin is always left.
pub fn may_change_account(staff: Staff, member: members.Member) -> Bool {
  member.role < staff.role
    or (member.role == staff.role and is_admin(staff.role) and member.id != staff.id)
}

pub fn check_manager(rank: Int) {
  if rank < Role.manager.rank() { fail calls.forbidden("Only a manager can do that.") }
}

pub fn notice(db: State, number: Int) -> Notice {
  db.notices.get(number)
    else fail calls.not_found("There's no such notice. It may have been discarded.")
}

// `needed` is the status that the change is for. Another manager may have moved the notice on.
pub fn notice_to_change(db: State, rank: Int, number: Int, needed: Status) -> Notice {
  check_manager(rank)
  saved = notice(db, number)
  if saved.status != needed { fail calls.invalid(why_not(saved.status)) }
  saved
}

table why_not(status: Status) -> Str {
  :draft     => "This notice hasn't been released yet."
  :released  => "This notice has already been released."
  :withdrawn => "This notice has been withdrawn."
}
