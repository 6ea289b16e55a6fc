// A seed library's lending service. state.stet and its parts in state/ have the data and the rules
// on every change to it, and access.stet says who may do what. main.tests has a map of the tests.
//
// What must never happen, and what stops it:
// - A loan that isn't a release takes from the reserve, or anyone is lent expired seed.
//   `State.rules` refuses both, and state/viable_stock.stet proves that its count misses no lot.
// - Packets that nobody has counted are lent, or stand in for the reserve. `State.rules` proves
//   that no member adds seed, and gives a returned lot just the packets that a curator counted,
//   once.
// - Badly grown seed joins the stock, or a return joins it twice or without its parent.
//   `State.rules` lets a return be counted only if its report met both minimums, and
//   state/traceability.stet ties each stored lot to its return.
// - A lot is traced to seed that it didn't come from. The claims on `lineage_page` rule that out.
// - A well grown return is rejected, or a grower is given the wrong reasons. `State.rules` compares
//   each rejection with its report.
// - A loan, a return or a count is misdated, or a harvest isn't during its loan. `State.rules`
//   refuses that.
// - A packet is lent twice. A Lot can't have lent more than it received, and `State.rules` makes
//   that count follow its loans.
// - A member sees another's loan. The claims below, and those in access.stet, rule that out, and
//   privacy.stet proves that asking for one gives nothing away.
// - A member sets a variety's standards, or brings in seed from outside.
//   `State.rules` refuses that, whichever route tries.
// - A variety is added twice, under names that differ only in spacing or invisible characters.
//   `State.rules` refuses a new name that clashes.
// - A member records or voids a germination test, or one is misjudged, otherwise changed or
//   removed. `State.rules` refuses those.
// - A void test decides a lot. state/deciding.stet ties each stored lot to its tests that aren't
//   void.
// - Seed whose deciding test failed is lent, or counts toward a reserve. `State.rules` keeps each
//   lot's deciding test in step with its tests, and never takes a failed lot to be viable.
// - A member brings a variety's `short_on` nearer. `State.rules` proves that they leave as much of
//   its reserve for every day.
// - The grow-out list misses a variety that will be short, or holds another. The claim on
//   `grow_outs.shortages` rules that out, and scenes/grow_outs.tests follows its pages.
// - A suspended member is lent seed, or changes anything. `State.rules` refuses the loan, and
//   server/members checks the caller's session again inside every change.
// - A stolen token outlasts a change of password. server/members ends them all in that change.
// - A member makes themselves a curator, or a request makes or unmakes a head curator. The claims
//   below about server/members rule those out.
// - A curator gets into a peer's account, or the head curator's, by a reset code. `State.rules`
//   allows a code only for a lower role.
// - A reset code works twice, or for another account. `resets.redeem` checks and removes it in the
//   change that sets the password, as its claims prove.
// - A reset code outlasts its maker's password, or their suspension. The claims below leave three
//   functions that can bring those about, and each proves that it ends the codes. NOTES.md has an
//   exception for older data.
// - A reset is refused after it has set the password. The claim on `resets.reset` rules that out.
// - A reset code is seen by anyone but its maker. Only its hash is saved, its reply isn't kept for
//   a repeat, and scenes/reset_codes.tests searches the log and the disk for it.

import cores
import settings
import system
import server/auth
import server/config
import server/http
import server/members
import server/private_rows
import server/saved_state
import ./access { Role }
import ./accounts
import ./germination
import ./grow_outs
import ./loans
import ./lots
import ./privacy
import ./resets
import ./returns
import ./state { database, State }
import ./varieties

// These are the only ways to look inside a saved loan.
claim never uses private_rows.read_as except [
  access.read_loan,
  access.own_loan,
  access.curated_loan,
  State.rules,
]

claim never uses private_rows.Private.read_for_index

// With the claim in `add_routes`, this leaves `as_staff` as a request's only permission to change a
// role, since `redeem` claims to set none. It covers just those of a lower rank, and so never a
// head curator.
claim never uses members.allowed_by_app except [accounts.install_head_curator, resets.redeem]

// Only a reset code sets a password without the old one.
claim never uses members.set_password except [resets.redeem]

// Like `redeem`, these two claim to leave none of the codes that the member made.
claim never uses members.new_password except [accounts.change_password]
claim never uses members.disable except [accounts.set_suspension]

// Nobody who has an account is ever made a head curator.
claim before members.set_role(_, _, rank, _, _) { rank < Role.head_curator.rank }

fn add_routes(edit router: http.Router<Text>) {
  claim never uses members.allowed_by_app except [resets.redeem]
  claim never uses members.add_admin_from_env_with

  accounts.add_routes(edit router)
  resets.add_routes(edit router)
  varieties.add_routes(edit router)
  lots.add_routes(edit router)
  germination.add_routes(edit router)
  loans.add_routes(edit router)
  returns.add_routes(edit router)
  grow_outs.add_routes(edit router)
  router.health("/healthz", () => true)
}

fn sign_in(request: http.SignInRequest) -> auth.SignIn<Text> {
  members.identify_caller(request, database.members())
}

fn main() {
  system.private_file_modes()  // so that this machine's other users can't read what it saves
  host = settings.host("HOST") else "127.0.0.1"
  port = settings.port("PORT") else 8080
  http_config = http.Config {
    max_body: 65_536,
    logged_params: ["id", "test_id"],
    staff_role: Role.curator.rank,
  }

  // Check the settings first, since opening the data may upgrade it, and that can't be undone.
  http_config.validate(host)
  with saved_state.Store = database.open() {
    accounts.install_head_curator()
    cores.each(config.core_count(port), _ => {
      http.serve(
        host,
        port,
        http_config,
        sign_in,
        http.coded_errors,
        add_routes,
        store: database.upkeep(),
      )
    })
  }
}
