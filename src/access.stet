// Who is calling, and which rows they may reach. A statement takes each table from one of these
// functions, so a handler can't forget whose the rows are.

import error
import json { Json }
import keys
import sql { Row }
import server/auth
import server/db { Tx }
import server/http { SignedIn, Staff }
import server/row
import server/tables
import server/verbs
import ./companies { Code }

// ## Callers

// In order of rank, since the library knows a role by its number.
pub type Role = accountant | controller
pub Role is Json
pub Role is Row

// Anyone who is signed in. A controller has no company.
pub check Viewer { pub id: Int, pub company: Code? }

// A company's code has no small letters, so it can't be mistaken for this.
pub const controller_party: Str = "controller"

pub fn Viewer.party(self) -> Text { @company else controller_party }

data Employment is Row { id: Int, company: Code? }

pub Viewer is verbs.Caller<Text> {
  checks = ["account"]
  fn admit(take by: SignedIn<Text>, _given: (), edit tx: Tx) -> Viewer { viewer_of(by, edit tx) }
}

fn viewer_of(by: SignedIn<Text>, edit tx: Tx) -> Viewer {
  id = by.id.to_int() else panic("sign_in gives an account's id")
  Viewer { id, company: row.required(tx.find<Employment>(Accounts.rows(), id)).company }
}

// Transactions run at read committed, so each of the next four callers takes a lock before its
// handler reads anything, and holds it until the commit.

// An accountant who changes their company's own books. Different companies can do that at once.
pub check Accountant { pub id: Int, pub company: Code }

pub Accountant is verbs.Caller<Text> {
  checks = ["accountant"]
  fn admit(take by: SignedIn<Text>, _given: (), edit tx: Tx) -> Accountant {
    me = accountant_of(by, edit tx)
    lock_company(edit tx, me.company)
    me
  }
}

// An accountant who closes a month. Nothing else in the group changes meanwhile.
pub check Closer { pub me: Accountant }

pub Closer is verbs.Caller<Text> {
  checks = ["accountant"]
  fn admit(take by: SignedIn<Text>, _given: (), edit tx: Tx) -> Closer {
    me = accountant_of(by, edit tx)
    lock_group(edit tx)
    Closer { me }
  }
}

// Any party that answers for a difference. No month is closed, and no rate changes, meanwhile.
pub check Respondent { pub viewer: Viewer }

pub Respondent is verbs.Caller<Text> {
  checks = ["account"]
  fn admit(take by: SignedIn<Text>, _given: (), edit tx: Tx) -> Respondent {
    viewer = viewer_of(by, edit tx)
    share_group(edit tx)
    Respondent { viewer }
  }
}

// A controller who changes what the whole group shares. Nothing else in it changes meanwhile.
pub check Controller {}

pub Controller is verbs.Caller<Text> {
  checks = ["controller"]
  fn admit(take _by: Staff<Text>, _given: (), edit tx: Tx) -> Controller {
    lock_group(edit tx)
    Controller {}
  }
}

fn accountant_of(by: SignedIn<Text>, edit tx: Tx) -> Accountant {
  viewer = viewer_of(by, edit tx)
  company = viewer.company else fail error.forbidden("only a company's accountant may do that")
  Accountant { id: viewer.id, company }
}

// These are advisory locks because those are granted in turn, so uploads can't starve a close.
fn lock_group(edit tx: Tx) { _ = tx.one<Text>("select pg_advisory_xact_lock(1, 0)::text") }

fn share_group(edit tx: Tx) {
  _ = tx.one<Text>("select pg_advisory_xact_lock_shared(1, 0)::text")
}

fn lock_company(edit tx: Tx, code: Code) {
  share_group(edit tx)
  _ = tx.one<Text>("select pg_advisory_xact_lock(2, hashtext({code}))::text")
}

pub fn Accountant.viewer(self) -> Viewer { Viewer { id: @id, company: @company } }

// A migration adds this account.
pub const first_controller_id = 1

data TokenOwner is Row { id: Int, role: Role }

// The first controller's token is a setting. Every other is stored, as its hash.
pub fn sign_in(request: http.SignInRequest, admin_token: keys.Key) -> auth.SignIn<Text> {
  proof = auth.verify_key("ADMIN_TOKEN", request.bearer(), admin_token) catch e {
    return auth.key_unavailable(e)
  }

  if proof is not none {
    return auth.by_proof_lookup(proof, _ => :found("{first_controller_id}", Int(Role.controller)))
  }

  auth.by_hash(request.bearer(), hash => {
    owner = Accounts.whole().find_by_token<TokenOwner>("token_hash", hash) else return :unknown
    :found("{owner.id}", Int(owner.role))
  })
}

pub type Accounts {}

Accounts is tables.Shared {
  name = "account"
  fixed = ["role", "company"]
}

pub fn accounts(_: Staff<Text>) -> sql.Writable<Accounts, sql.Everyone> { Accounts.rows() }

// ## What the whole group shares
// Everyone who is signed in may read these, and only a controller may change them.

pub type Policies {}

Policies is tables.Shared {
  name = "policy"
  fixed = ["currency"]
}

pub fn policy() -> sql.Rows<Policies> { Policies.rows().read_only() }
pub fn policy_to_set(_: Controller) -> sql.Writable<Policies, sql.Everyone> { Policies.rows() }

pub type Companies {}

Companies is tables.Shared {
  name = "company"
  fixed = ["code", "currency", "decimals", "first_month", "ordinal"]
}

pub fn companies() -> sql.Rows<Companies> { Companies.rows().read_only() }

pub fn companies_to_manage(_: Controller) -> sql.Writable<Companies, sql.Everyone> {
  Companies.rows()
}

pub type Rates {}
Rates is tables.Shared { name = "rate" }

pub fn rates() -> sql.Rows<Rates> { Rates.rows().read_only() }
pub fn rates_to_publish(_: Controller) -> sql.Writable<Rates, sql.Everyone> { Rates.rows() }

// An accountant moves their own company from one month to the next.
pub fn own_company(me: Accountant) -> sql.Writable<Companies, sql.Everyone> {
  Companies.rows().restrict_to("code = {me.company}")
}

// ## What belongs to a pair of companies

// Two companies, in order of code, whose dealings the caller may see.
pub check Pair { pub first: Code, pub second: Code }

pub spec fn Viewer.may_see(self, a: Code, b: Code) -> Bool {
  @company is none or @company == a or @company == b
}

pub fn pair(viewer: Viewer, a: Code, b: Code) -> Pair? {
  claim (result is not none) == (a != b and viewer.may_see(a, b))
  claim if result is some(found) {
    (found.first == a and found.second == b) or (found.first == b and found.second == a)
  }

  if a == b { return none }
  if viewer.company is some(own) and own != a and own != b { return none }
  if a < b { Pair { first: a, second: b } } else { Pair { first: b, second: a } }
}

pub fn Pair.other_than(self, code: Code) -> Code {
  if code == @first { @second } else { @first }
}

pub type Lines {}

Lines is tables.Shared {
  name = "line"
  fixed = ["company"]
}

// This is the only way to write a line. A write that names another company is refused.
pub fn own_lines(me: Accountant) -> sql.Writable<Lines, sql.Everyone> {
  Lines.rows().restrict_to("company = {me.company}")
}

pub fn lines_seen_by(viewer: Viewer) -> sql.Rows<Lines> {
  code = viewer.company else return Lines.rows().read_only()
  Lines.rows().where_any(["company = {code}", "counterparty = {code}"]).read_only()
}

pub fn lines_between(pair: Pair) -> sql.Rows<Lines> {
  codes: List<Text> = [pair.first, pair.second]
  Lines.rows().where("company = any({codes}) and counterparty = any({codes})").read_only()
}

pub type LineCounts {}
LineCounts is tables.Shared { name = "line_count" }

pub fn own_line_counts(me: Accountant) -> sql.Writable<LineCounts, sql.Everyone> {
  LineCounts.rows().restrict_to("company = {me.company}")
}

pub type Statements {}
Statements is tables.Shared { name = "frozen_statement" }

pub fn own_statements(closer: Closer) -> sql.Writable<Statements, sql.Everyone> {
  Statements.rows().restrict_to("{closer.me.company} in (first, second)")
}

pub fn all_statements(_: Controller) -> sql.Writable<Statements, sql.Everyone> { Statements.rows() }

pub fn statements_of(pair: Pair) -> sql.Rows<Statements> {
  Statements.rows().where("first = {pair.first} and second = {pair.second}").read_only()
}

pub fn statements_seen_by(viewer: Viewer) -> sql.Rows<Statements> {
  code = viewer.company else return Statements.rows().read_only()
  Statements.rows().where("{code} in (first, second)").read_only()
}

pub type Differences {}
Differences is tables.Shared { name = "frozen_difference" }

pub fn own_differences(closer: Closer) -> sql.Writable<Differences, sql.Everyone> {
  Differences.rows().restrict_to("{closer.me.company} in (first, second)")
}

pub fn differences_of(pair: Pair) -> sql.Rows<Differences> {
  Differences.rows().where("first = {pair.first} and second = {pair.second}").read_only()
}

pub type Answers {}
Answers is tables.Shared { name = "answer" }

pub fn own_answers(respondent: Respondent) -> sql.Writable<Answers, sql.Everyone> {
  Answers.rows().restrict_to("party = {respondent.viewer.party()}")
}

pub fn answers_of(pair: Pair) -> sql.Rows<Answers> {
  Answers.rows().where("first = {pair.first} and second = {pair.second}").read_only()
}
