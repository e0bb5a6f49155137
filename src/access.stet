// Who is calling, and which rows they may reach. A statement takes each table from one of these
// functions, so a handler can't forget whose the rows are.

import json { Json }
import keys
import sql { Row }
import server/auth
import server/http { Staff }
import server/tables

// ## Callers

// In order of rank, since the library knows a role by its number.
pub type Role = accountant | controller
pub Role is Json
pub Role is Row

pub type Controller = Staff<Text>

const first_controller_id: Str = "1"

// The first controller's token is a setting.
pub fn sign_in(request: http.SignInRequest, admin_token: keys.Key) -> auth.SignIn<Text> {
  proof = auth.verify_key("ADMIN_TOKEN", request.bearer(), admin_token) catch e {
    return auth.key_unavailable(e)
  }

  auth.by_proof_lookup(proof, _ => :found(copy first_controller_id, Int(Role.controller)))
}

// ## What the whole group shares
// Everyone who is signed in may read these, and only a controller may change them.

pub type Policies {}

Policies is tables.Shared {
  name = "policy"
  fixed = ["currency"]
}

pub fn policy_to_set(_: Controller) -> sql.Writable<Policies, sql.Everyone> { Policies.rows() }
