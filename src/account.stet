// Joining, signing in, and a user's own account.
import calls
import smtp
import unicode
import server/account as account_rules
import server/backend { Password, Session, User }
import ../share/joining { anyone_may_join }
import ./access { Powers }
import ./account_mail
import ./state { database, State }

pub type UserName = state.UserName

pub fn name_of(db: State, user_id: Str) -> Text { db.names.get(user_id) else "" }

// Addresses that differ only in their capitals belong to the same person.
pub fn tidy_address(typed: Str) -> Text { unicode.fold_simple(unicode.trim(typed)) }

// Folding also turns "ſ" into "s", and the Kelvin sign into "k". Mail to roſa@ needn't reach rosa@,
// so whoever can read it hasn't shown that Rosa's boxes are theirs.
pub fn has_plain_letters(address: Str) -> Bool {
  for letter in address.chars {
    folded = unicode.fold_char(letter)
    if letter != folded and letter != unicode.upper_char(folded) { return false }
  }

  true
}

// For an address on a label or an account. It has to be one that can both be mailed and sign in.
pub fn check_address(typed: Str) {
  if not has_plain_letters(typed) {
    fail calls.invalid("That address has a letter that stands for another.", field: "email")
  }

  address = tidy_address(typed)
  if not account_rules.is_email(address) or smtp.Address.parse_international(address) is none {
    fail calls.invalid("Enter an email address, such as maria@example.com.", field: "email")
  }
}

pub fn save_person(edit db: State, id: Str, name: UserName, email: Str) {
  db.names.put(id, name)
  db.addresses.put(id, tidy_address(email))
}

export query my_name(user: User, db: State) -> Text { name_of(db, user.id) }

export query powers(user: User) -> Powers { access.powers(user) }

// The page calls this twice: the first call mails a code, and the second brings it. Without that, a
// stranger could take someone's address, and be given their records by staff who go by it. The
// function that's passed last runs in the transaction that adds the user. It can refuse them or
// save rows.
export mutation join(
  edit session: Session,
  name: UserName,
  email: Text,
  password: Password,
  code: Text?,
) by anyone {
  safe to repeat

  if not anyone_may_join { fail calls.forbidden("You need an invitation to join.") }
  check_address(email)
  account_mail.check_can_send()
  backend.sign_up_with_code(edit session, email, password, code, database, (draft, user) => {
    save_person(edit draft.state, user.id, name, user.name)
  })
}

export mutation sign_in(edit session: Session, email: Text, password: Password) by anyone {
  safe to repeat

  backend.sign_in(edit session, email, password, database)
}

export mutation change_password(
  edit session: Session,
  user: User,
  old_password: Password,
  new_password: Password,
) {
  backend.change_password(edit session, user, old_password, new_password, database, (_, _) => {})
}
