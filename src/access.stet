// Who may see and do what. An export that takes `Staff` is closed to senders, and every other test
// of who the user is belongs here.
import server/backend { User }
import ./roles { Role }

// The page asks for these, so that it offers only what the server would allow.
pub data Powers { is_staff: Bool, is_manager: Bool, is_admin: Bool }

pub fn powers(user: User) -> Powers {
  Powers {
    is_staff: user.role >= Role.staff.rank(),
    is_manager: user.role >= Role.manager.rank(),
    is_admin: user.role >= Role.admin.rank(),
  }
}
