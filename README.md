# Seed library

An HTTP service that lends seed, judges whether each returned generation was grown properly, and
protects each variety's last living reserve. It records germination tests, and lists the varieties that
need growing out. NOTES.md has its rules and any open questions.

## Running it

    stet build
    CURATOR_NAME=head CURATOR_PASSWORD='a long password' tmp/main

It listens on 127.0.0.1:8080 (`HOST`, `PORT`) and keeps its data in data/ (`DATA`). Starting with a
`CURATOR_NAME` that no account has creates that account as the only head curator, and every earlier one
becomes a member. No other start changes a role or a password. In another shell:

    post() { curl -s "127.0.0.1:8080$2" -H "Authorization: Bearer $1" --json "$3"; }
    field() { python3 -c "import json, sys; print(json.load(sys.stdin)['$1'])"; }
    today=$(date -u +%F)

    head=$(curl -s 127.0.0.1:8080/login --json '{"name":"head","password":"a long password"}' | field token)
    ann=$(curl -s 127.0.0.1:8080/join --json '{"name":"ann","password":"another password"}' | field token)
    kale=$(post $head /varieties '{"name":"Kale","min_plants":20,"min_isolation_meters":250,
      "viable_days":1460,"reserve_packets":5}' | field id)
    post $head /varieties/$kale/lots '{"packets":6,"harvested_on":"'$today'","source":"a gift"}'

    loan=$(post $ann /varieties/$kale/loans '{"packets":1}' | field id)
    post $ann /varieties/$kale/loans '{"packets":1}'     # refused, as only the reserve is left
    post $ann /loans/$loan/return '{"packets":4,"harvested_on":"'$today'","plants":12}'   # rejected

## Giving an account back

If a member has forgotten their password, make sure of who they are, since whoever has the code gets
the account. Find their `id` in `GET /members`, and make a code with your own token:

    curl -s -X POST 127.0.0.1:8080/members/$id/reset-code -H "Authorization: Bearer $head"

Hand them its `code`. It's shown just this once, so if it's lost, make another. Within 24 hours, and
without signing in, they choose a new password:

    curl -s 127.0.0.1:8080/reset --json '{"name":"ann","code":"'$code'","new_password":"a fresh password"}'

That signs them in, with their id, role and loans, and ends their old password and tokens. If they get
no reply, they should try logging in with the new password, as the code may have been spent.

- A suspended member's code is refused until you lift the suspension.
- Only the head curator can give back a curator's account. If the head curator's own password is lost,
  start the server with a new `CURATOR_NAME`. The old account becomes a member, and can be given back.

## Routes

Bodies are JSON, and a caller signs in with `Authorization: Bearer TOKEN`. A curator can do all that
a member can.

| Route | Who | Body, and what it does |
|-|-|-|
| `POST /join`, `POST /login` | anyone | `name`, `password`. Returns 200, with the member's `id` and a `token` |
| `POST /logout` | member | Ends the token |
| `POST /password` | member | `old_password`, `new_password`. Ends all their tokens, and returns a new `token` |
| `POST /reset` | anyone | `name`, `code`, `new_password`. Ends all their tokens, and replies as a login does |
| `GET /members` | curator | Each member's `id`, `name`, `role` and `suspended` |
| `PUT /members/:id/role` | curator | `role`: `member` or `curator`. `head_curator` gets 400 |
| `PUT /members/:id/suspension` | curator | `suspended`: true or false, for a member of a lower role than the caller's |
| `POST /members/:id/reset-code` | curator | No body. Returns 201, with a `code` and its `expires_at`, for a member of a lower role than the caller's |
| `POST /varieties` | curator | `name`, `min_plants`, `min_isolation_meters`, `viable_days`, `reserve_packets`, and optionally `min_germination_percent` (70) and `retest_days` (365) |
| `PATCH /varieties/:id` | curator | Any of those fields |
| `GET /varieties`, `GET /varieties/:id` | member | The standards, with `viable_packets`, `expired_packets`, `short_on` and `lost_on` |
| `POST /varieties/:id/lots` | curator | `packets`, `harvested_on`, `source`. Brings in seed from outside |
| `GET /varieties/:id/lots`, `GET /lots/:id` | member | |
| `GET /lots/:id/lineage` | member | The lot, its parent, and so on back to the source |
| `POST /lots/:id/write-offs` | curator | `packets` that are spoiled or missing |
| `POST /lots/:id/tests` | curator | `tested_on`, `sown`, `sprouted`. Records a germination test, and adds `by` and `passed` |
| `GET /lots/:id/tests` | member | The latest `tested_on` first, and on a tie the last recorded |
| `POST /varieties/:id/loans` | member | `packets`. Borrows from above the reserve |
| `POST /varieties/:id/releases` | curator | `member` (an id), `packets`. A loan that may take from the reserve |
| `GET /loans`, `GET /loans/:id` | member | A member's own loans, or everyone's for a curator |
| `POST /loans/:id/return` | its borrower | `packets`, `harvested_on`, `plants`, `isolation_meters` |
| `POST /loans/:id/count` | curator | `packets`, the number really handed in, which may be 0. A count is final |
| `GET /grow-outs` | curator | The varieties whose `short_on` is at most `?within=` days away (0 to 1,000,000, and 365 if it's left out) |
| `GET /healthz` | anyone | |

- A test passes if at least `min_germination_percent` of its seeds sprouted, unrounded. It's dated from
  the harvest to today, and sows up to 1,000,000 seeds. The first in a lot's list is its deciding test.
- A lot's `expires_on` is its harvest plus `viable_days`. If its deciding test passed, it's the later of
  that and `tested_on` plus `retest_days`. If it failed, it's the earlier of that and `tested_on`.
- Of the viable lots that can fill a loan, it comes from the one that expires first, and on a tie the
  one that arrived first. If it's refused, the 409's `error` is `not_enough_seed`, `reserve` or
  `no_single_lot` (ask for fewer packets at a time).
- `short_on` is the first day from today on when a variety will have fewer viable packets than its
  reserve, and `lost_on` the first when it will have none. Both go by the stock as it stands.
- Grow-outs are in order of `short_on`, `lost_on` and name. Each is the variety as usual, with
  `loans_out` and `returns_waiting`: how many of its loans are `out` and `awaiting_count`.
- A return that's judged gets 200, and its `status` is `awaiting_count`, or `rejected`, with a `code`
  and a `message` for each of `returned.reasons`.
- A count makes the loan `accepted`, with the counted packets in `returned.new_lot`, or if it's 0,
  `rejected` for `no_seed_received`. `returned.count` has its `packets`, `on` and `by`. A loan with
  any other status than `awaiting_count` gets 409 `not_awaiting_count`.
- Suspension ends a member's tokens for good. Until it's lifted, their login gets 403, and a release to
  them gets 409 `suspended`.
- A wrong `old_password` gets 403, and a `new_password` that joining would refuse gets 400.
- A reset code ends when it's used, at `expires_at`, when a newer one is made for that account, or when
  the password is changed. One that can't be used, or an unknown name, gets 403 `bad_code`. Neither a
  wrong guess nor a refused `new_password` spoils a good code.
- A list takes `?limit=` (up to 200) and `?from=`, which is the previous page's `next`.
- `GET /loans?status=` lists just the loans that are `out`, `awaiting_count`, `accepted` or `rejected`.
- To retry a write safely, send it with an `Idempotency-Key` header. A code is never shown again, so a
  repeated request for one gets 409 `already_done`, and a repeated reset gets `bad_code`.

## What's proved, and what isn't

The proofs trust the server library's sign-in, storage and clock. They take a curator's count or test
at its word, and a member's report of how the seed was grown.

**Proved of every route,** including any that's added later:
- A loan that isn't a curator's release leaves a full reserve of seed that expires no sooner than the
  seed lent, even if a curator is the borrower. The count is of all the variety's stored lots.
- Nothing that a member does leaves less of any variety's reserve on the books, today or on any later
  day. So it never brings a `short_on` nearer.
- Nothing that a member does adds a lot, or a packet to one.
- Expired seed is never lent, and a suspended member is lent nothing.
- Seed whose deciding test failed is never lent, even by a release, and never counts toward a reserve.
- Only a curator records a test, which names them, and none is changed or removed. It's dated from the
  harvest to today, and passes just if it meets the variety's minimum when it's recorded.
- A new test becomes its lot's deciding test unless that has a later date, and nothing else changes it.
- A lot's count of lent packets moves by just the packets of its loans.
- A return awaits a count only if its report meets both minimums. Only a waiting return is counted,
  once, by the curator whom the count names, and its report stays as it was.
- A grown lot has just the packets that were counted, and the reported harvest date.
- A rejected report has a fault, and its saved reasons are all of its faults, once each, and no others.
  A count rejects a return only if it's 0, and then the one reason is `no_seed_received`.
- A loan, its return and its count are dated on the days that they're made, and the harvest is between
  the loan and the return.
- A lot's origin and harvest date never change, and no lot or loan is removed. A loan is returned at
  most once, and only by its borrower.
- An accepted return has exactly one lot. Its parent is the lot that was lent, which is still stored
  and is of the same variety.
- Only a curator sets standards, brings in outside seed, writes seed off, makes a release or lends to
  someone else.
- Only staff change a member's role, and nobody is given the role of head curator. That staff means
  curators, and that they can't dismiss a head curator, is only tested.
- Only a curator makes a reset code, for an account of a lower role, and it lasts at most 24 hours.
- A saved loan is opened only for its borrower, a curator, or the checks on a change.

These are about each change, so nothing rechecks the rows that an older version saved.

**Proved of the functions that the routes call.** That they're passed the right values, and that
their answers are sent back, is only tested.
- A variety's shelf holds each of its lots that has seed left exactly once, so its count of viable
  packets is exact.
- Of the lots on a shelf, the one chosen expires first of the viable ones that can fill the loan, and
  none is chosen only if none can spare it. That a tie goes to the first to arrive is only tested.
- `short_on` and `lost_on` are the first days, from today on, with too few viable packets and with none.
- The varieties found for the grow-out list are just those that will be short within the days asked,
  once each. Putting them in order and in pages, and counting their loans, is only tested.
- A lot is always found for a loan of one packet, if there's viable seed above the reserve.
- A page of a lot's lineage holds only that lot and its ancestors, whatever `from` is, in order and
  with no generation skipped. A `from` that's one of those is never refused.
- A list by status holds only loans with that status. That it misses none is only tested.
- A member's list holds only their own loans. Looking up a loan by its id, to see it or to return it,
  gives the same answer or refusal as if another member's loan didn't exist.
- A reset only succeeds with the code that's saved for that account, before it expires. It removes that
  code, and sets no other account's password. Neither the member nor the code's maker is suspended,
  and the maker has the higher role. That a good code is accepted is only tested.

**Checked on every change,** which isn't saved if it fails:
- A lot never gives out more than it received, and a test never sprouts more than was sown.
- A member has at most 10,000 loans, and no two varieties share a name.

**Only tested:**
- That the numbers saved as a count or a test are those that the curator sent, and the order in which a
  lot's tests are listed.
- That data from before germination tests opens, and that a page of grow-outs comes within a second
  with 2,000 varieties and 20,000 each of lots and loans.
- Borrowers and curators who race, crashes and disk faults, retries, tokens, passwords and appointing
  curators.
- That a reset code is never logged, stored or shown again, that a newer code or a change of password
  ends it, and that resets which race or crash use it at most once.
- That a start with a new name leaves one head curator, even through a crash.
- Who may suspend whom, and that a suspended member can change nothing, even by a request that was
  already under way.
- What each reply holds, including a refusal's code, the wording of a reason, and what's shown of
  each lot.
- That no other reply tells a member who has borrowed, how they grew the seed, or that it was
  rejected. Every member does see how much has been lent from a lot, and the lot that an accepted
  return becomes, with its loan's id.
- That the whole service agrees with a plain model of two varieties, two members and a curator, through
  loans, releases, returns, counts, write-offs, germination tests, suspensions, reset codes, changed
  standards, passing days and restarts.
