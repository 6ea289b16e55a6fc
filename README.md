# Seed library

An HTTP service that lends seed, judges whether each returned generation was grown properly, and
protects each variety's last living reserve. NOTES.md has its rules and the open questions.

## Running it

    stet build
    CURATOR_NAME=head CURATOR_PASSWORD='a long password' tmp/main

It listens on 127.0.0.1:8080 (`HOST`, `PORT`) and keeps its data in data/ (`DATA`). The first start
creates the head curator. In another shell:

    post() { curl -s "127.0.0.1:8080$2" -H "Authorization: Bearer $1" --json "$3"; }
    field() { python3 -c "import json, sys; print(json.load(sys.stdin)['$1'])"; }
    today=$(date -u +%F)

    head=$(curl -s 127.0.0.1:8080/login --json '{"name":"head","password":"a long password"}' | field token)
    ann=$(curl -s 127.0.0.1:8080/join --json '{"name":"ann","password":"another password"}' | field token)
    kale=$(post $head /varieties '{"name":"Kale","min_plants":20,"min_isolation_meters":250,
      "viable_days":1460,"reserve_packets":5}' | field id)
    post $head /varieties/$kale/lots '{"packets":6,"harvested_on":"'$today'","source":"a gift"}'

    loan=$(post $ann /varieties/$kale/loans '{"packets":1}' | field id)
    post $ann /varieties/$kale/loans '{"packets":1}'     # refused, as only the reserve is left
    post $ann /loans/$loan/return '{"packets":4,"harvested_on":"'$today'","plants":12}'   # rejected

## Routes

Bodies are JSON, and a caller signs in with `Authorization: Bearer TOKEN`. A curator can do all that
a member can.

| Route | Who | Body, and what it does |
|-|-|-|
| `POST /join`, `POST /login` | anyone | `name`, `password`. Returns the member's `id` and a `token` |
| `POST /logout` | member | Ends the token |
| `GET /members` | curator | |
| `PUT /members/:id/role` | curator | `role`: `member`, `curator` or `head_curator` |
| `POST /varieties` | curator | `name`, `min_plants`, `min_isolation_meters`, `viable_days`, `reserve_packets` |
| `PATCH /varieties/:id` | curator | Any of those fields |
| `GET /varieties`, `GET /varieties/:id` | member | The standards, with `viable_packets` and `expired_packets` |
| `POST /varieties/:id/lots` | curator | `packets`, `harvested_on`, `source`. Brings in seed from outside |
| `GET /varieties/:id/lots`, `GET /lots/:id` | member | |
| `GET /lots/:id/lineage` | member | The lot, its parent, and so on back to the source |
| `POST /lots/:id/write-offs` | curator | `packets` that are spoiled or missing |
| `POST /varieties/:id/loans` | member | `packets`. Borrows from above the reserve |
| `POST /varieties/:id/releases` | curator | `member` (an id), `packets`. A loan that may take from the reserve |
| `GET /loans`, `GET /loans/:id` | member | A member's own loans, or everyone's for a curator |
| `POST /loans/:id/return` | its borrower | `packets`, `harvested_on`, `plants`, `isolation_meters` |
| `GET /healthz` | anyone | |

- A loan comes from the oldest viable lot that can fill it. If it's refused, the 409's `error` is
  `not_enough_seed`, `reserve` or `no_single_lot` (ask for fewer packets at a time).
- A return that's judged gets 200, and its `status` is `accepted`, with `returned.new_lot`, or
  `rejected`, with a `code` and a `message` for each of `returned.reasons`.
- A list takes `?limit=` (up to 200) and `?from=`, which is the previous page's `next`.
- To retry a write safely, send it with an `Idempotency-Key` header.

## What's proved, and what isn't

**Proved,** trusting the server library's sign-in and storage:
- Given a variety's lots, the choice of a lot for a member's loan leaves a full reserve of viable
  seed, and never brings forward the day when the reserve runs short. It's the oldest viable lot
  that can fill the loan, and there's a refusal only if no lot can spare it. That all of the
  variety's lots are found, and that the member's route asks to keep the reserve, are only tested.
- No route lends expired seed.
- No route lets a member add a lot, unless it's from a loan's return whose report meets both
  minimums. An accepted return has exactly one lot, which names the lot that was lent.
- The reasons found against a report are exactly those that are true of it. Their wording, and
  sending them to the member, are only tested.
- A lot's origin and harvest date never change, and no lot or loan is removed. A loan is returned at
  most once, and only by its borrower.
- Only a curator sets standards, brings in outside seed, writes seed off or lends to someone else.
- A saved loan is opened only for its borrower, a curator, or the checks on a change.

**Checked on every change,** which isn't saved if it fails:
- After a member takes seed, the variety's viable packets, counted afresh, still make up its reserve.
- A lot's count of lent packets follows its loans, and it never gives out more than it received.

**Only tested:** borrowers who race, crashes and disk faults, retries, appointing curators, lineage,
a harvest date that's before its loan, and what each reply holds. The whole service is also compared
with a plain model.
