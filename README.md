# Seed library

An HTTP service that lends seed, judges whether each returned generation was grown properly, and
protects each variety's last living reserve. It records germination tests, and lists the varieties that
need growing out. NOTES.md has its rules and any open questions.

## Running it

    stet build
    CURATOR_NAME=head CURATOR_PASSWORD='a long password' tmp/main

It listens on 127.0.0.1:8080 (`HOST`, `PORT`) and keeps its data in data/ (`DATA`). Starting with a
`CURATOR_NAME` that no account has creates that account as the only head curator, and every earlier one
becomes a member. No other start changes a role or a password. In another shell:

    post() { curl -s "127.0.0.1:8080$2" -H "Authorization: Bearer $1" --json "$3"; }
    field() { python3 -c "import json, sys; print(json.load(sys.stdin)['$1'])"; }
    today=$(date -u +%F)

    head=$(curl -s 127.0.0.1:8080/login --json '{"name":"head","password":"a long password"}' | field token)
    ann=$(curl -s 127.0.0.1:8080/join --json '{"name":"ann","password":"another password"}' | field token)
    kale=$(post $head /varieties '{"name":"Kale","min_plants":20,"min_isolation_meters":250,
      "viable_days":1460,"reserve_packets":5}' | field id)
    post $head /varieties/$kale/lots '{"packets":6,"harvested_on":"'$today'","source":"a gift"}'

    loan=$(post $ann /varieties/$kale/loans '{"packets":1}' | field id)
    post $ann /varieties/$kale/loans '{"packets":1}'     # refused, as only the reserve is left
    post $ann /loans/$loan/return '{"packets":4,"harvested_on":"'$today'","plants":12}'   # rejected

## Giving an account back

If a member has forgotten their password, make sure of who they are, since whoever has the code gets
the account. Find their `id` in `GET /members`, and make a code with your own token:

    curl -s -X POST 127.0.0.1:8080/members/$id/reset-code -H "Authorization: Bearer $head"

Hand them its `code`. It's shown just this once, so if it's lost, make another. Within 24 hours, and
without signing in, they choose a new password:

    curl -s 127.0.0.1:8080/reset --json '{"name":"ann","code":"'$code'","new_password":"a fresh password"}'

That signs them in, with their id, role and loans, and ends their old password and tokens. If the reply
is a 200 with no `token`, as after many wrong passwords, the reset has still worked, and they should log
in later with the new password. A 4xx has changed nothing. If they get a 5xx or no reply, they should
try logging in with the new password, as the code may have been spent.

- A suspended member's code is refused until you lift the suspension.
- Only the head curator can give back a curator's account. If the head curator's own password is lost,
  start the server with a new `CURATOR_NAME`. The old account becomes a member, and can be given back.

## Routes

Bodies are JSON, and a caller signs in with `Authorization: Bearer TOKEN`. A curator can do all that
a member can.

| Route | Who | Body, and what it does |
|-|-|-|
| `POST /join`, `POST /login` | anyone | `name`, `password`. Returns 200, with the member's `id` and a `token` |
| `POST /logout` | member | Ends the token |
| `POST /password` | member | `old_password`, `new_password`. Ends all their tokens, and returns a new `token` |
| `POST /reset` | anyone | `name`, `code`, `new_password`. Ends all their tokens, and replies as a login does, but with no `token` if it can't sign them in |
| `GET /members` | curator | Each member's `id`, `name`, `role` and `suspended` |
| `PUT /members/:id/role` | curator | `role`: `member` or `curator`. `head_curator` gets 400 |
| `PUT /members/:id/suspension` | curator | `suspended`: true or false, for a member of a lower role than the caller's |
| `POST /members/:id/reset-code` | curator | No body. Returns 201, with a `code` and its `expires_at`, for a member of a lower role than the caller's |
| `POST /varieties` | curator | `name`, `min_plants`, `min_isolation_meters`, `viable_days`, `reserve_packets`, and optionally `min_germination_percent` (70) and `retest_days` (365) |
| `PATCH /varieties/:id` | curator | Any of those fields |
| `GET /varieties`, `GET /varieties/:id` | member | The standards, with `viable_packets`, `expired_packets`, `short_on` and `lost_on` |
| `POST /varieties/:id/lots` | curator | `packets`, `harvested_on`, `source`. Brings in seed from outside |
| `GET /varieties/:id/lots`, `GET /lots/:id` | member | |
| `GET /lots/:id/lineage` | member | The lot, its parent, and so on back to the source |
| `POST /lots/:id/write-offs` | curator | `packets` that are spoiled or missing |
| `POST /lots/:id/tests` | curator | `tested_on`, `sown`, `sprouted`. Records a germination test, and adds `id`, `by` and `passed` |
| `POST /lots/:id/tests/:test/void` | curator | No body. Takes back a mistaken test, and returns it with `voided`, which has `on` and `by` |
| `GET /lots/:id/tests` | member | The latest `tested_on` first, and on a tie the last recorded |
| `POST /varieties/:id/loans` | member | `packets`. Borrows from above the reserve |
| `POST /varieties/:id/releases` | curator | `member` (an id), `packets`. A loan that may take from the reserve |
| `GET /loans`, `GET /loans/:id` | member | A member's own loans, or everyone's for a curator |
| `POST /loans/:id/return` | its borrower | `packets`, `harvested_on`, `plants`, `isolation_meters` |
| `POST /loans/:id/count` | curator | `packets`, the number really handed in, which may be 0. Any other count is final |
| `GET /grow-outs` | curator | The varieties whose `short_on` is at most `?within=` days away (0 to 1,000,000, and 365 if it's left out) |
| `GET /healthz` | anyone | |

- A variety that's added or renamed gets 409 `name_taken` if its name clashes with another's. Names are
  compared without case, whitespace at either end, U+00AD, U+200B, U+2060 or U+FEFF, and with each run
  of whitespace as one space. Twins in older data stay, and each may keep its name or take a free one.
- Letters that only look alike, such as Cyrillic а and Latin a, are different, in varieties' names and
  in members'. So two names can still look the same.
- A test passes if at least `min_germination_percent` of its seeds sprouted, unrounded. It's dated from
  the harvest to today, and sows up to 1,000,000 seeds.
- A lot's deciding test is the first in its list that isn't void. With none, the lot is as if untested.
  A void test keeps its place, and loans already made stand. Voiding is final, and a repeat gets 409
  `already_void`.
- A lot's `expires_on` is its harvest plus `viable_days`. If its deciding test passed, it's the later of
  that and `tested_on` plus `retest_days`. If it failed, it's the earlier of that and `tested_on`.
- Of the viable lots that can fill a loan, it comes from the one that expires first, and on a tie the
  one that arrived first. If it's refused, the 409's `error` is `not_enough_seed`, `reserve` or
  `no_single_lot` (ask for fewer packets at a time).
- `short_on` is the first day from today on when a variety will have fewer viable packets than its
  reserve, and `lost_on` the first when it will have none. Both go by the stock as it stands.
- Grow-outs are in order of `short_on`, `lost_on` and name. Each is the variety as usual, with
  `loans_out` and `returns_waiting`: how many of its loans are `out` and `awaiting_count`.
- A return that's judged gets 200, and its `status` is `awaiting_count`, or `rejected`, with a `code`
  and a `message` for each of `returned.reasons`.
- A count makes the loan `accepted`, with the counted packets in `returned.new_lot`, or if it's 0,
  `rejected` for `no_seed_received`. `returned.count` has its `packets`, `on` and `by`.
- A return that was counted as 0 can be counted again as more, and the new count replaces the old. Any
  other count of a loan that isn't `awaiting_count` gets 409 `not_awaiting_count`.
- Suspension ends a member's tokens for good. Until it's lifted, their login gets 403, and a release to
  them gets 409 `suspended`.
- A wrong `old_password` gets 403, and a `new_password` that joining would refuse gets 400.
- A reset code ends when it's used, at `expires_at`, when a newer one is made for that account, or when
  the password is changed. It also ends for good when its maker's password is changed or reset, or its
  maker is suspended. One that can't be used, or an unknown name, gets 403 `bad_code`. No logout, wrong
  guess or refused `new_password` spoils a good code.
- A list takes `?limit=` (up to 200) and `?from=`, which is the previous page's `next`.
- `GET /loans?status=` lists just the loans that are `out`, `awaiting_count`, `accepted` or `rejected`.
- To retry a write safely, send it with an `Idempotency-Key` header. A code is never shown again, so a
  repeated request for one gets 409 `already_done`, and a repeated reset gets `bad_code`.

## What's proved, and what isn't

The proofs trust the server library's sign-in, storage and clock. They take a curator's count or test
at its word, and a member's report too, including its harvest date. They know accounts and not people,
so a curator who uses a member's reset code counts as that member.

They're about what's saved and what's worked out from it. **That a request is read correctly, and that
its reply shows the right things, is only tested.** For example, it's proved that a saved report with
too few plants is rejected, but only tested that the number saved is the one that the member sent.

**Proved of every route,** including any that's added later. These hold for each new change, and
nothing rechecks what an older version saved.

Lending:
- Every loan but a release leaves a full reserve of seed that expires no sooner than the seed lent.
  Only a curator makes a release, and it names them. That a curator's ordinary loan isn't treated as a
  release is only tested.
- Nothing that a member does leaves less of any variety's reserve on the books, today or on any later
  day. So it never brings a `short_on` nearer.
- Expired seed is never lent, and a suspended member is lent nothing.
- A lot's lent packets go up by just the packets of each loan from it.

Returns:
- A loan is returned at most once, and only by its borrower.
- A return waits to be counted only if its report meets both minimums. A report is rejected only if it
  has a fault, and the reasons are all of its faults, once each, and no others.
- Only a waiting return is counted, and only a count of 0 is ever replaced, by a higher one. A count
  names the curator who made it, and leaves the report as it was. It rejects the return only if it's 0,
  for the one reason `no_seed_received`.
- An accepted return becomes exactly one lot, with the packets that were counted and the reported
  harvest date. Its parent is the lot that was lent, which is of the same variety.
- A loan, its return and its count are dated on the days that they're made, and the harvest is between
  the loan and the return.
- A lot's origin and harvest date never change, and no lot or loan is removed.

Germination tests:
- Only a curator records a test, which names them. It's dated from the harvest to today, and passes
  exactly when it meets the variety's minimum as it's recorded.
- Only a curator voids a test, once, and that names them and the day. No test is otherwise changed, or
  removed.
- A new test becomes its lot's deciding test, unless the one that decides already has a later date.
- A void test decides nothing. A lot goes by a test with the latest date of those that aren't void, and
  is untested just if there are none. That a voiding leaves a tie to the last recorded is only tested.
- Seed whose deciding test failed is never lent, even by a release, and never counts toward a reserve.

Who may do what:
- Nothing that a member does adds a lot, or a packet to one.
- Only a curator sets standards, brings in outside seed, writes seed off or lends to someone else.
- No request makes anyone a head curator, and only those whom the server takes for staff change a role.
  That those are the curators, and that they can't dismiss a head curator, is only tested.
- Only a curator makes a reset code, for an account of a lower role, and it lasts at most 24 hours.
- A loan's details are read only for its borrower or a curator, or to check the rules above.

**Proved of the functions that the routes call.** That a route passes them the right values, such as
the right account and today's date, is only tested.
- A variety's count of viable packets is exact.
- A loan comes from the viable lot that expires first, of those that can fill it. No lot is found only
  if none can spare the packets, so one packet is always found if there's viable seed above the reserve.
  That a tie goes to the first lot to arrive is only tested.
- `short_on` and `lost_on` are the first days, from today on, with too few viable packets and with none.
- The varieties found for the grow-out list are just those that will be short within the days asked,
  once each. Putting them in order and in pages, and counting their loans, is only tested.
- A page of a lot's lineage holds only that lot and its ancestors, whatever `from` is, in order and
  with no generation skipped. A `from` that's one of those is never refused.
- A member's list holds only their own loans, and a list by status only loans that show that status.
  That a loan shows the right status, and that a list misses none, is only tested.
- A member who asks to see or return someone else's loan gets the same answer as if it didn't exist.
- A reset succeeds only with that account's own code, before it expires, and uses the code up. It sets
  no other account's password. It's refused if the member or the code's maker is suspended, or if the
  maker no longer has the higher role. That a good code is accepted, sets the new password and ends the
  old tokens is only tested.
- Once a reset's new password is known to be saved, its handler answers 200, whatever becomes of the
  login, unless the request is canceled. That a 4xx has changed nothing is only tested.
- A change of password, a reset or a suspension leaves none of the codes that the member made. That
  other curators' codes are left alone is only tested.

**Checked on every change,** which isn't saved if it fails:
- A lot never gives out more than it received, and a test never sprouts more than was sown.
- A member has at most 10,000 loans.
- No two varieties share a name, and none takes a name that clashes with another's. Which names clash
  is only tested.

**Only tested:**
- That the reports, counts, tests, standards, lots and loans that are saved have the values that were
  sent, and that a missing growing record is saved as missing.
- What each reply holds, including a refusal's code, the wording of a reason, what's shown of each lot,
  and the order of a lot's tests.
- That no other reply tells a member who has borrowed, how they grew the seed, or that it was
  rejected. Every member does see how much has been lent from a lot, and the lot that an accepted
  return becomes, with its loan's id.
- Borrowers and curators who race, crashes and disk faults, retries, tokens, passwords and appointing
  curators.
- That a reset code is never logged, stored or shown again, that a newer code or a change of password
  ends it, and that resets which race or crash use it at most once. A code is 128 random bits, but no
  proof says that it can't be guessed.
- That a start with a new name leaves one head curator, even through a crash.
- Who may suspend whom, and that a suspended member can change nothing, even by a request that was
  already under way.
- That a curator can void any test that isn't void yet, and replace any count of 0.
- That data from before germination tests opens, and so does data from before voiding, with its twins.
- That a page of grow-outs comes within a second with 2,000 varieties and 20,000 each of lots and loans.
- That the whole service agrees with a plain model of two varieties, two members and a curator, through
  loans, releases, returns, counts, write-offs, germination tests, voidings, suspensions, reset codes,
  changed standards, passing days and restarts.
