// Who may make each write. A write's handler takes one of these callers as its first parameter.
import error
import json { Json }
import sql { Row }
import server/db { Tx }
import server/http { SignedIn, Staff }
import server/verbs
import ./tokens { Bearer }

// The library knows a role by its number, and only the last one counts as `Staff`.
pub type Role = brewer | dispatcher | accountant | admin
pub Role is Json
pub Role is Row

// Roles aren't ranks, so nobody does another's job, not even the admin.
fn account_with(edit tx: Tx, role: Role, caller: SignedIn<Bearer>) -> Int {
  claim if succeeds { caller.role == Int(role) }

  tokens.hold(edit tx, caller)
  if caller.role != Int(role) { fail error.forbidden("Only the {role} role may do that.") }
  caller.id.account_id
}

pub check Brewer { pub id: Int }

pub Brewer is verbs.Caller<Bearer> {
  checks = ["brewer"]
  fn admit(take by: SignedIn<Bearer>, _: (), edit tx: Tx) -> Brewer {
    Brewer { id: account_with(edit tx, :brewer, by) }
  }
}

pub check Dispatcher { pub id: Int }

pub Dispatcher is verbs.Caller<Bearer> {
  checks = ["dispatcher"]
  fn admit(take by: SignedIn<Bearer>, _: (), edit tx: Tx) -> Dispatcher {
    Dispatcher { id: account_with(edit tx, :dispatcher, by) }
  }
}

pub check Accountant { pub id: Int }

pub Accountant is verbs.Caller<Bearer> {
  checks = ["accountant"]
  fn admit(take by: SignedIn<Bearer>, _: (), edit tx: Tx) -> Accountant {
    Accountant { id: account_with(edit tx, :accountant, by) }
  }
}

pub check Admin { pub readonly staff: Staff<Bearer> }

pub Admin is verbs.Caller<Bearer> {
  checks = ["admin"]
  fn admit(take by: Staff<Bearer>, _: (), edit tx: Tx) -> Admin {
    _ = account_with(edit tx, :admin, http.caller_of_staff(by))
    Admin { staff: by }
  }
}
