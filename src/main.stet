// Reconciles what a group's companies bill each other. Any number of copies can share the database.
// database.stet has the tables, access.stet says who may do what, and AGENTS.md maps the rest.

import cores
import keys
import settings
import sql
import system
import server/config
import server/db { Db, Tx }
import server/http
import ./access { Pair, Role, Viewer }
import ./accounts
import ./answers
import ./closing
import ./companies { Code }
import ./database
import ./elsewhere
import ./frozen
import ./group
import ./lines
import ./rates
import ./refusals
import ./reports
import ./uploads

// ## An accountant changes only their own company's side
// These cover every route, including any that's added later.

// Whether the request's token was found to be this accountant's.
spec fn is_signed_in(id: Int, company: Code) -> Bool {
  any access.viewer_of(_, _) returned caller { caller.id == id and caller.company == company }
}

// A statement can only write the lines that `own_lines` gives it, and those are the caller's.
claim before access.own_lines(me) inside db.change { is_signed_in(me.id, me.company) }

// Each line that's added is in the caller's books, and has their name on it.
claim before Tx.insert_all<access.Lines, sql.Everyone, uploads.Stored>(
  _, _, items, _,
) inside db.change {
  every line in items { is_signed_in(line.added_by, line.company) }
}

// Nobody submits or closes a month for another company, or answers for another party.
claim before access.own_company(me) inside db.change { is_signed_in(me.id, me.company) }
claim before access.own_answers(respondent) inside db.change { is_caller(respondent.viewer) }

spec fn is_caller(viewer: Viewer) -> Bool {
  any access.viewer_of(_, _) returned caller { caller.company == viewer.company }
}

// ## Nobody closes over the limit
// `frozen.save` has its callers prove that, so it has to be the only way to freeze a month.
claim never uses access.own_statements except [frozen.save]

// ## A mark is only ever shown
// The table, a close and an answer are worked out without any.
claim never uses elsewhere.marks except [reports.show_pair]

// ## A pair's rows are only read for one of the pair, or for the controller

spec fn is_callers_pair(pair: Pair) -> Bool {
  any access.viewer_of(_, _) returned caller { caller.may_see(pair.first, pair.second) }
}

claim before access.lines_between(pair) inside http.run_route { is_callers_pair(pair) }
claim before access.statements_of(pair) inside http.run_route { is_callers_pair(pair) }
claim before access.differences_of(pair) inside http.run_route { is_callers_pair(pair) }
claim before access.answers_of(pair) inside http.run_route { is_callers_pair(pair) }

// The rest are limited to the caller's company.
claim before access.own_statements(closer) inside db.change {
  is_signed_in(closer.me.id, closer.me.company)
}

claim before access.own_differences(closer) inside db.change {
  is_signed_in(closer.me.id, closer.me.company)
}

claim before access.lines_seen_by(viewer) inside http.run_route { is_caller(viewer) }
claim before access.statements_seen_by(viewer) inside http.run_route { is_caller(viewer) }

// ## Each write holds its lock
// Transactions run at read committed, so nothing else keeps a handler's checks true until it
// commits.

claim before access.own_lines(me) inside db.change { is_locked(me.company) }
claim before access.own_line_counts(me) inside db.change { is_locked(me.company) }
claim before access.own_company(me) inside db.change { is_locked(me.company) or is_group_locked() }
claim before access.own_answers(_) inside db.change { access.share_group returned _ }
claim before access.own_statements(_) inside db.change { is_group_locked() }
claim before access.all_statements(_) inside db.change { is_group_locked() }
claim before access.companies_to_manage(_) inside db.change { is_group_locked() }
claim before access.policy_to_set(_) inside db.change { is_group_locked() }
claim before access.rates_to_publish(_) inside db.change { is_group_locked() }

spec fn is_locked(company: Code) -> Bool { access.lock_company(_, company) returned _ }
spec fn is_group_locked() -> Bool { access.lock_group returned _ }

fn add_routes(edit router: http.Router<Text>) {
  group.add_routes(edit router)
  companies.add_routes(edit router)
  accounts.add_routes(edit router)
  rates.add_routes(edit router)
  lines.add_routes(edit router)
  uploads.add_routes(edit router)
  reports.add_routes(edit router)
  closing.add_routes(edit router)
  answers.add_routes(edit router)
  router.health("/healthz", () => true)
}

// HOSTS lists the names that the server answers to, and DATABASE_URL names the database.
pub fn main() {
  system.private_file_modes()  // so that this machine's other users can't read what it saves
  host = settings.host("HOST") else "127.0.0.1"
  port = settings.port("PORT") else 8080
  admin_token = Keys.get("ADMIN_TOKEN") else fail config.invalid("ADMIN_TOKEN", "it isn't set")
  if not keys.has_min_size(admin_token, 16) {
    fail config.invalid("ADMIN_TOKEN", "it's under 16 bytes, so it could be guessed")
  }

  http_config = http.Config {
    max_body: 65_536,
    staff_role: Int(Role.controller),
    accepts_quoted_numbers: true,
  }

  // Check the settings first, since a migration can't be undone.
  http_config.validate(host)

  // Every company uploads at the month's end, and large serializable uploads would keep undoing
  // each other. So the callers in access.stet take locks instead.
  var opened = db.open_from_settings(db.all_read_committed())
  opened.idle_transaction_timeout = 2m  // A transaction is idle while its lines are being paired.
  opened.migrate<database.Migrations>()

  // Up to four cores serve requests. They share what's created above, and the database's
  // connections.
  cores.each(config.core_count(port), _ => {
    with Db = opened {
      http.serve(
        host,
        port,
        http_config,
        request => access.sign_in(request, admin_token),
        refusals.respond,
        add_routes,
      )
    }
  })
}
