// Joining, signing in, and a user's own account.
import calls
import email { Email }
import smtp
import server/backend { Password, Session, User }
import ../share/joining { anyone_may_join }
import ./account_mail
import ./roles { Role }
import ./state { database, State }

pub type UserName = state.UserName

pub fn name_of(db: State, user_id: Str) -> Text { db.names.get(user_id) else "" }

// Only someone who never signed in can lose their account, so whoever has saved a row has one.
pub fn address_of(db: State, user_id: Str) -> Text {
  db.addresses.get(user_id) else panic("every account has an address")
}

// An account is only of use at an address that can be given a pass. Returns it with no spaces
// around it.
pub fn new_address(typed: Str) -> Text {
  address = typed.trim()
  if Email.read(address) is none {
    fail calls.invalid(
      "Enter an address that has only A to Z, digits and signs such as . + - _ ', with no accents.",
      field: "email",
    )
  }

  address
}

export query my_name(user: User, db: State) -> Text { name_of(db, user.id) }

export query is_staff(user: User) -> Bool { user.role >= Role.staff.rank() }
export query is_admin(user: User) -> Bool { user.role >= Role.admin.rank() }

// The page calls this twice: the first call mails a code, and the second brings it. Without that, a
// stranger could take someone's address, and be given their records by staff who go by it. The
// function that's passed last runs in the transaction that adds the user. It can refuse them or
// save rows.
export mutation join(
  edit session: Session,
  name: UserName,
  email: Text,
  password: Password,
  code: Text?,
) by anyone {
  safe to repeat

  if not anyone_may_join { fail calls.forbidden("You need an invitation to join.") }
  account_mail.check_can_send()
  address = new_address(email)
  backend.sign_up_with_code(edit session, address, password, code, database, (draft, user) => {
    draft.state.add_person(draft.tx, user.id, name)
  })
}

export mutation sign_in(edit session: Session, email: Text, password: Password) by anyone {
  safe to repeat

  backend.sign_in(edit session, saved_address(email), password, database)
}

// An older account may be at bo@exämple.com, or at the bo@xn--exmple-cua.com that a browser sent
// for it. Its owner types the first either way.
fn saved_address(typed: Str) -> Text {
  address = typed.trim()
  in_ascii = smtp.Address.parse_international(address)?.with_ascii_domain() else return address
  accounts = database.members()
  if accounts.by_name(address) is not none { return address }
  accounts.by_name(in_ascii.as_str())?.name else address
}

export mutation change_password(
  edit session: Session,
  user: User,
  old_password: Password,
  new_password: Password,
) {
  backend.change_password(edit session, user, old_password, new_password, database, (_, _) => {})
}
