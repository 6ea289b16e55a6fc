# Seed library

This is an HTTP service for a library that lends packets of seed to gardeners, who grow them and bring
back the next generation. It keeps each variety alive and true to type in three ways:

- It holds back a reserve of seed that can still sprout, which only a curator can release.
- It lets returned seed join the stock only if that was grown from enough plants, far enough from
  related ones. A gardener whose return is rejected is told why.
- It records germination tests, and lists the varieties that need growing out before their seed expires.

*Members* borrow and return seed, and anyone may join as one. *Curators* set each variety's standards and
look after the stock, and one of them is the *head curator*. A *lot* is seed of one variety from one
harvest, and it's *viable* until it expires.

NOTES.md has the rules that must always hold, and the finer points that aren't here. To work on the code,
begin with the top of src/main.stet, and with the map of the tests in src/main.tests.

## Running it

    stet build
    CURATOR_NAME=head CURATOR_PASSWORD='a long password' tmp/main

It listens on 127.0.0.1:8080 and keeps its data in the folder data/. To change those, set `HOST`, `PORT`
and `DATA`. Starting with a `CURATOR_NAME` that no account has creates that account as the only head
curator, and every earlier one becomes a member. No other start changes a role or a password.

## Lending seed and taking it back

These examples need curl and Python. Run them in order, in a second shell, against a new server. The first
defines three helpers, logs the head curator in, and has Ann join:

    get() { curl -s -w '\n' "127.0.0.1:8080$2" -H "Authorization: Bearer $1"; }
    post() { curl -s -w '\n' "127.0.0.1:8080$2" -H "Authorization: Bearer $1" --json "$3"; }
    field() { python3 -c "import json, sys; print(json.load(sys.stdin)['$1'])"; }
    today=$(date -u +%F)

    head=$(curl -s 127.0.0.1:8080/login --json '{"name":"head","password":"a long password"}' | field token)
    ann=$(curl -s 127.0.0.1:8080/join --json '{"name":"ann","password":"another password"}' | field token)

The curator adds Kale, with a reserve of 5 packets, and brings in a lot of 7:

    kale=$(post $head /varieties '{"name":"Kale","min_plants":20,"min_isolation_meters":250,
      "viable_days":1460,"reserve_packets":5}' | field id)
    post $head /varieties/$kale/lots '{"packets":7,"harvested_on":"'$today'","source":"a gift"}'

Ann borrows a packet twice. Her third request is refused with `reserve`, since that's all that is left:

    first=$(post $ann /varieties/$kale/loans '{"packets":1}' | field id)
    second=$(post $ann /varieties/$kale/loans '{"packets":1}' | field id)
    post $ann /varieties/$kale/loans '{"packets":1}'

Her first return is `rejected`, and the reply says why: she grew too few plants, and has no record of their
isolation. Her second meets both minimums, so it's `awaiting_count`:

    post $ann /loans/$first/return '{"packets":4,"harvested_on":"'$today'","plants":12}'
    post $ann /loans/$second/return '{"packets":4,"harvested_on":"'$today'","plants":24,
      "isolation_meters":300}'

The curator counts the packets that she handed in. That makes the loan `accepted`, and its seed a new lot,
whose lineage leads back to the gift. Kale now has 9 viable packets:

    lot=$(post $head /loans/$second/count '{"packets":4}' |
      python3 -c "import json, sys; print(json.load(sys.stdin)['returned']['new_lot'])")
    get $ann /lots/$lot/lineage
    get $ann /varieties/$kale | field viable_packets

## Giving an account back

If a member has forgotten their password, make sure of who they are, since whoever has the code gets
the account. Find their `id` in the list of members, and make a code with your own token. This goes on
from the examples above:

    id=$(get $head /members | python3 -c "import json, sys
    print(next(member['id'] for member in json.load(sys.stdin)['items'] if member['name'] == 'ann'))")
    code=$(post $head /members/$id/reset-code '' | field code)
    echo $code

Hand them the code. It's shown just this once, so if it's lost, make another. Within 24 hours, and
without signing in, they choose a new password:

    curl -s 127.0.0.1:8080/reset --json '{"name":"ann","code":"'$code'","new_password":"a fresh password"}'

That signs them in, with their id, role and loans, and ends their old password and tokens. If the reply
is a 200 with no `token`, as after many wrong passwords, the reset has still worked, and they should log
in later with the new password. A 4xx has changed nothing. If they get a 5xx or no reply, they should
try logging in with the new password, as the code may have been spent.

- A suspended member's code is refused until you lift the suspension.
- Only the head curator can give back a curator's account. If the head curator's own password is lost,
  start the server with a new `CURATOR_NAME`. The old account becomes a member, and can be given back.

## Looking after the data

A change is saved to the data folder before it's answered. The server makes no copies, so keep your own,
on another disk. Stop the server with Ctrl-C, copy the whole folder, and start it again:

    cp -a data data-copy
    DATA_THERE=1 tmp/main

To restore a copy, stop the server and put the copy in the folder's place:

    mv data data-replaced
    cp -a data-copy data
    DATA_THERE=1 tmp/main

- Restoring loses every change since the copy was made. That can revive a reset code that has been spent,
  until its 24 hours are up, and it brings back the passwords, tokens and roles of that time.
- `DATA_THERE=1` refuses a start with no data, so set it once the library is in use. Without it, a missing
  folder or a mistyped `DATA` starts an empty library, with only a warning in the log.
- `GET /healthz` shows that the server is up, and not whether writes work. It gets 200 even if the disk
  is full or the folder has been deleted.
- Only one server can use a data folder at a time.

## Routes

Bodies are JSON, and a caller signs in with `Authorization: Bearer TOKEN`. A curator can do all that
a member can.

| Route | Who | Body, and what it does |
|-|-|-|
| `POST /join`, `POST /login` | anyone | `name`, `password`. Returns 200, with the member's `id` and a `token` |
| `POST /logout` | member | Ends the token |
| `POST /password` | member | `old_password`, `new_password`. Ends all their tokens, and returns a new `token` |
| `POST /reset` | anyone | `name`, `code`, `new_password`. Ends all their tokens, and replies as a login does, but with no `token` if it can't sign them in |
| `GET /members` | curator | Each member's `id`, `name`, `role` and `suspended` |
| `PUT /members/:id/role` | curator | `role`: `member` or `curator`. `head_curator` gets 400 |
| `PUT /members/:id/suspension` | curator | `suspended`: true or false, for a member of a lower role than the caller's |
| `POST /members/:id/reset-code` | curator | No body. Returns 201, with a `code` and its `expires_at`, for a member of a lower role than the caller's |
| `POST /varieties` | curator | `name`, `min_plants`, `min_isolation_meters`, `viable_days`, `reserve_packets`, and optionally `min_germination_percent` (70) and `retest_days` (365) |
| `PATCH /varieties/:id` | curator | Any of those fields |
| `GET /varieties`, `GET /varieties/:id` | member | The standards, with `viable_packets`, `expired_packets`, `short_on` and `lost_on` |
| `POST /varieties/:id/lots` | curator | `packets`, `harvested_on`, `source`. Brings in seed from outside |
| `GET /varieties/:id/lots`, `GET /lots/:id` | member | |
| `GET /lots/:id/lineage` | member | The lot, its parent, and so on back to the source |
| `POST /lots/:id/write-offs` | curator | `packets` that are spoiled or missing |
| `POST /lots/:id/tests` | curator | `tested_on`, `sown`, `sprouted`. Records a germination test, and adds `id`, `by` and `passed` |
| `POST /lots/:id/tests/:test/void` | curator | No body. Takes back a mistaken test, and returns it with `voided`, which has `on` and `by` |
| `GET /lots/:id/tests` | member | The latest `tested_on` first, and on a tie the last recorded |
| `POST /varieties/:id/loans` | member | `packets`. Borrows from above the reserve |
| `POST /varieties/:id/releases` | curator | `member` (an id), `packets`. A loan that may take from the reserve |
| `GET /loans`, `GET /loans/:id` | member | A member's own loans, or everyone's for a curator |
| `POST /loans/:id/return` | its borrower | `packets`, `harvested_on`, `plants`, `isolation_meters` |
| `POST /loans/:id/count` | curator | `packets`, the number really handed in, which may be 0. Any other count is final |
| `GET /grow-outs` | curator | The varieties whose `short_on` is at most `?within=` days away (0 to 1,000,000, and 365 if it's left out) |
| `GET /healthz` | anyone | |

### Lists and retries

- A list comes in pages of 50. It takes `?limit=`, from 1 to 200, and `?from=`, which is the previous
  page's `next`.
- To retry a write safely, send it with an `Idempotency-Key` header. A repeat gets the first reply, and
  another request of the same member's with that key gets 409 `key_reused`.
- A key lasts about a day. After that, the same request is carried out again.
- A reset code is never shown again, so a repeated request for one gets 409 `already_done`, and a repeated
  reset gets `bad_code`.

### Names

- A variety that's added or renamed gets 409 `name_taken` if its name clashes with another's. Names are
  compared without case, whitespace at either end, U+00AD, U+200B, U+2060 or U+FEFF, and with each run
  of whitespace as one space.
- Older data may have twins, which are varieties whose names clash. They stay, and each may keep its name
  or take a free one.
- Letters that only look alike, such as Cyrillic а and Latin a, are different, in varieties' names and
  in members'. So two names can still look the same.

### Germination tests and expiry

- A test passes if at least `min_germination_percent` of its seeds sprouted, unrounded. It's dated from
  the harvest to today, and sows up to 1,000,000 seeds.
- A lot's deciding test is the first in its list that isn't void. With none, the lot is as if untested.
- A lot's `expires_on` is its harvest plus `viable_days`. If its deciding test passed, it's the later of
  that and `tested_on` plus `retest_days`. If it failed, it's the earlier of that and `tested_on`.
- A void test keeps its place, and loans already made stand. Voiding is final, and a repeat gets 409
  `already_void`.

### Loans, returns and counts

- Of the viable lots that can fill a loan, it comes from the one that expires first, and on a tie the
  one that arrived first. If it's refused, the 409's `error` is `not_enough_seed`, `reserve` or
  `no_single_lot`. After the last of those, ask for fewer packets at a time.
- `GET /loans?status=` lists just the loans that are `out`, `awaiting_count`, `accepted` or `rejected`.
- A return that's judged gets 200, and its `status` is `awaiting_count`, or `rejected`, with a `code`
  and a `message` for each of `returned.reasons`.
- A count makes the loan `accepted`, with the counted packets in `returned.new_lot`, or if it's 0,
  `rejected` for `no_seed_received`. `returned.count` has its `packets`, `on` and `by`.
- A return that was counted as 0 can be counted again as more, and the new count replaces the old. Any
  other count of a loan that isn't `awaiting_count` gets 409 `not_awaiting_count`.
- A curator can't close a loan that never comes back, or correct a return's harvest date.

### Running short

- `short_on` is the first day from today on when a variety will have fewer viable packets than its
  reserve, and `lost_on` is the first when it will have none. Both go by the stock as it stands.
- Grow-outs are in order of `short_on`, `lost_on` and name. Each is the variety as usual, with
  `loans_out` and `returns_waiting`, which say how many of its loans are `out` and `awaiting_count`.

### Accounts and reset codes

- A token lasts 30 days. A member keeps 20 tokens, so a login beyond those ends an earlier one.
- Suspension ends a member's tokens for good. Until it's lifted, their login gets 403, and a release to
  them gets 409 `suspended`.
- A wrong `old_password` gets 403, and a `new_password` that joining would refuse gets 400.
- A reset code ends when it's used, at `expires_at`, when a newer one is made for that account, or when
  the password is changed. It also ends for good when its maker's password is changed or reset, or its
  maker is suspended. NOTES.md has an exception for older data.
- A code that can't be used, or an unknown name, gets 403 `bad_code`. No logout, wrong guess or refused
  `new_password` spoils a good code.

## What's proved, and what isn't

In short, it's proved that no member can take the reserve, that expired seed is never lent, that badly
grown seed never joins the stock, and that an accepted return becomes one lot with the right parent.
Races, crashes and signing in are only tested. `stet prove --thorough` checks the proofs, and
`stet test --thorough --scripts` runs the tests.

### Where the proofs stop

- They're about what's saved and what's worked out from it. **That a request is read correctly, and that
  its reply shows the right things, is only tested.** For example, it's proved that a saved report with
  too few plants is rejected, but only tested that the number saved is the one that the member sent.
- They trust the server library's sign-in, storage and clock.
- They take a curator's count or test at its word, and a member's report too, including its harvest date.
- They know accounts and not people, so a curator who uses a member's reset code counts as that member.

Each subject below sorts its statements by how sure they are:

| Label | What it means |
|-|-|
| Proved of every route | It holds for each new change, even by a route that's added later. Nothing rechecks what an older version saved. |
| Proved of a function | It holds of a function that the routes call. That a route passes it the right values, such as the right account and today's date, is only tested. |
| Checked on every change | A change that would break it isn't saved. |
| Only tested | It held in the cases that the tests tried. |

### Lending and the reserve

**Proved of every route:**
- Every loan but a release leaves a full reserve of seed that expires no sooner than the seed lent.
  Only a curator makes a release, and it names them.
- Nothing that a member does leaves less of any variety's reserve on the books, today or on any later
  day. So it never brings a `short_on` nearer.
- Expired seed is never lent, and a suspended member is lent nothing.
- A lot's lent packets go up by just the packets of each loan from it.

**Proved of a function:**
- A variety's count of viable packets is exact.
- A loan comes from the viable lot that expires first, of those that can fill it. No lot is found only
  if none can spare the packets, so one packet is always found if there's viable seed above the reserve.

**Checked on every change:** A lot never gives out more than it received, and a member has at most 10,000
loans.

**Only tested:** A curator's ordinary loan isn't treated as a release, and a tie goes to the first lot to
arrive.

### Returns and lineage

**Proved of every route:**
- A loan is returned at most once, and only by its borrower.
- A return waits to be counted only if its report meets both minimums. A report is rejected only if it
  has a fault, and the reasons are all of its faults, once each, and no others.
- Only a waiting return is counted, and only a count of 0 is ever replaced, by a higher one. A count
  names the curator who made it, and leaves the report as it was. It rejects the return only if it's 0,
  for the one reason `no_seed_received`.
- An accepted return becomes exactly one lot, with the packets that were counted and the reported
  harvest date. Its parent is the lot that was lent, which is of the same variety.
- A loan, its return and its count are dated on the days that they're made, and the harvest is between
  the loan and the return.
- A lot's origin and harvest date never change, and no lot or loan is removed.

**Proved of a function:** A page of a lot's lineage holds only that lot and its ancestors, whatever `from`
is, in order and with no generation skipped. A `from` that's one of those is never refused.

**Only tested:** A missing growing record is saved as missing, and a curator can replace any count of 0.

### Germination tests

**Proved of every route:**
- Only a curator records a test, which names them. It's dated from the harvest to today, and passes
  exactly when it meets the variety's minimum as it's recorded.
- Only a curator voids a test, once, and that names them and the day. No test is otherwise changed, or
  removed.
- A new test becomes its lot's deciding test, unless the one that decides already has a later date.
- A void test decides nothing. A lot goes by a test with the latest date of those that aren't void, and
  is untested just if there are none.
- Seed whose deciding test failed is never lent, even by a release, and never counts toward a reserve.

**Checked on every change:** A test never sprouts more than was sown.

**Only tested:** A curator can void any test that isn't void yet, and a voiding leaves a tie to the last
recorded.

### Varieties and the grow-out list

**Proved of a function:**
- `short_on` and `lost_on` are the first days, from today on, with too few viable packets and with none.
- The varieties found for the grow-out list are just those that will be short within the days asked,
  once each.

**Checked on every change:** No two varieties share a name, and none takes a name that clashes with
another's.

**Only tested:**
- The names that clash are the ones that "Names" describes, above.
- Grow-outs are put in order and in pages, and their loans are counted correctly.
- A page of grow-outs comes within a second with 2,000 varieties and 20,000 each of lots and loans.

### Who may do what

**Proved of every route:**
- Nothing that a member does adds a lot, or a packet to one.
- Only a curator sets standards, brings in outside seed, writes seed off or lends to someone else.
- No request makes anyone a head curator, and only those whom the server takes for staff change a role.

**Only tested:**
- Those whom the server takes for staff are the curators, and they can't dismiss a head curator.
- A start with a new name leaves one head curator, even through a crash.
- Only a higher role suspends someone. A suspended member can change nothing, even by a request that
  was already under way.
- Tokens, passwords and appointing curators work as described.

### Who may see a loan

**Proved of every route:** A loan's details are read only for its borrower or a curator, or to check the
rules on a change.

**Proved of a function:**
- A member's list holds only their own loans, and a list by status only loans that show that status.
- A member who asks to see or return someone else's loan gets the same answer as if it didn't exist.

**Only tested:**
- A loan shows the right status, and a list misses none.
- No other reply tells a member who has borrowed, how they grew the seed, or that it was rejected. Every
  member does see how much has been lent from a lot, and the lot that an accepted return becomes, with
  its loan's id.

### Reset codes

**Proved of every route:** Only a curator makes a reset code, for an account of a lower role, and it lasts
at most 24 hours.

**Proved of a function:**
- A reset succeeds only with that account's own code, before it expires, and uses the code up. It sets
  no other account's password. It's refused if the member or the code's maker is suspended, or if the
  maker no longer has the higher role.
- Once a reset's new password is known to be saved, its handler answers 200, whatever becomes of the
  login, unless the request is canceled.
- A change of password, a reset or a suspension leaves none of the codes that the member made.

**Only tested:**
- A good code is accepted, sets the new password and ends the old tokens. A 4xx has changed nothing.
- A newer code or a change of password ends an account's code, and other curators' codes are left alone.
- A code is never logged, stored or shown again, and resets that race or crash use it at most once.
- A code is 128 random bits, but no proof says that it can't be guessed.

### The service as a whole

**Only tested:**
- The reports, counts, tests, standards, lots and loans that are saved have the values that were sent.
- Each reply holds what it should, including a refusal's code, the wording of a reason, what's shown of
  each lot, and the order of a lot's tests.
- The rules hold when borrowers and curators race, through crashes and disk faults, and on retries.
- Data from before germination tests opens, and so does data from before voiding, with its twins.
- The whole service agrees with a plain model of two varieties, two members and a curator, through
  loans, releases, returns, counts, write-offs, germination tests, voidings, suspensions, reset codes,
  changed standards, passing days and restarts.
