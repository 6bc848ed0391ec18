// Who is calling, and which rows they may reach. A statement takes each table from one of these
// functions, which adds the caller's condition, so a handler can't forget it.

import error
import json { Json }
import keys
import sql { Row }
import server/auth
import server/http { SignedIn, Staff }
import server/tables
import server/verbs { NoDatabase }

// ## Callers

// The library knows a role by its position. The admin comes last, and is its "staff". The others
// aren't ranks: each has its own work, and can't do another's.
pub type Role = customer | picker | rider | agent | admin
pub Role is Json
pub Role is Row

// The first migration adds this account, which is an admin.
const admin_id: Str = "1"

data TokenOwner is Row { id: Int, role: Role }

// The admin's token is a setting. Every other is stored, as its hash.
pub fn sign_in(request: http.SignInRequest, admin_token: keys.Key) -> auth.SignIn<Text> {
  proof = auth.verify_key("ADMIN_TOKEN", request.bearer(), admin_token) catch e {
    return auth.key_unavailable(e)
  }

  if proof is not none {
    return auth.by_proof_lookup(proof, _ => :found(copy admin_id, Int(Role.admin)))
  }

  auth.by_hash(request.bearer(), hash => {
    owner = Accounts.whole().find_by_token<TokenOwner>("token_hash", hash) else return :unknown
    :found("{owner.id}", Int(owner.role))
  })
}

pub data User { id: Int, role: Role }

fn user_in(allowed: [Role], by: SignedIn<Text>) -> User {
  role = Role.all[by.role]
  if not allowed.has(role) { fail error.forbidden() }
  User { id: by.id.to_int() else panic("sign_in gives an account's id"), role }
}

fn all_but(allowed: [Role]) -> List<Str> {
  Role.all.filter(role => not allowed.has(role)).map(role => role.name)
}

// A handler that takes one of these runs only for that role.
pub check Customer { pub id: Int }

pub Customer is verbs.Caller<Text> {
  checks = all_but([:customer])
  fn admit(take by: SignedIn<Text>, _: (), edit _tx: NoDatabase) -> Customer {
    Customer { id: user_in([:customer], by).id }
  }
}

// ## Tables

pub type Accounts {}

Accounts is tables.Shared { name = "account" }

pub fn accounts_for_admin(_: Staff<Text>) -> sql.Writable<Accounts, sql.Everyone> {
  Accounts.rows()
}

pub fn own_account(customer: Customer) -> sql.Writable<Accounts, sql.Everyone> {
  Accounts.rows().where("id = {customer.id}")
}

pub type Products {}

Products is tables.Shared {
  name = "product"
  fixed = ["measure", "size", "is_weighed"]
}

pub fn products() -> sql.Rows<Products> { Products.rows().read_only() }

pub fn products_for_admin(_: Staff<Text>) -> sql.Writable<Products, sql.Everyone> {
  Products.rows()
}
