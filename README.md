# Grease trap cleaning exceptions

An HTTP service that judges restaurants' requests to clean their grease traps less often.

Haulers record each truckload's cleanings, and the disposal plant gives a receipt for it. From the
cleanings that the receipts bear out, the service works out how fast each trap fills, and the
longest interval that it supports. A restaurant asks, an inspector recommends, an engineer reviews
any recent blockage downstream, and a supervisor grants a trial. Later cleanings confirm or revoke
it. A schedule shows when each trap is due. An inspector may serve notice on one that's overdue, and
if no credible cleaning makes it current within 30 days, it loses its exception. A supervisor may
cancel a notice that was served by mistake, but that doesn't give back an exception that it has
already revoked. NOTES.md has the rules and the numbers that this goes by.

The service can't know of a cleaning that nobody recorded. One that's left out makes its period look
slower than it was, so the trap may seem to support a longer interval than it does.

## Running it

    stet build
    ADMIN_NAME=admin ADMIN_PASSWORD='admin password' tmp/main

It listens on `HOST` (127.0.0.1) and `PORT` (8080), and keeps its data in the folder `DATA` (data).
The administrator is added on the first start, and invites everyone else.

Data from earlier releases opens as it is, but they can't open it afterward, so take a backup first.
If one left an exception confirmed that its cleanings show to be untested, it's revoked at the
start. Their entries in the history stay as they are, so one for a lapse or a missed notice may name
whoever's call saved it, and have that call's time.

This takes one trap from its registration to a trial. It needs curl, jq and GNU date.

```sh
call() { curl -sS -X "$2" "127.0.0.1:8080$3" ${1:+-H "Authorization: Bearer $1"} ${4:+--json "$4"}; }
log_in() { call "" POST /login "{\"name\":\"$1\",\"password\":\"$1 password\"}"; }
admin=$(log_in admin | jq -r .token)
for role in restaurant hauler plant inspector engineer supervisor; do
  code=$(call "$admin" POST /accounts "{\"name\":\"$role\",\"role\":\"$role\"}" | jq -r .code)
  call "" POST /join "{\"code\":\"$code\",\"password\":\"$role password\"}"
  eval "$role=$(log_in $role | jq -r .token)"
done

call "$engineer" PUT /segments/elm '{"drains_to":null}'
trap=$(call "$inspector" POST /traps "{\"restaurant\":$(log_in restaurant | jq .id),
  \"name\":\"Elm Diner\",\"segment\":\"elm\",\"depth_mm\":1000,\"standard_days\":30}" | jq -r .id)
for age in 60 30 0; do
  load=$(call "$hauler" POST /loads "{\"cleanings\":[{\"trap\":\"$trap\",
    \"date\":\"$(date -u -d "$age days ago" +%F)\",
    \"grease_mm\":50,\"solids_mm\":25,\"liters\":900}]}" | jq -r .id)
  call "$plant" POST "/loads/$load/receipt" '{"liters":880}'
done

request=$(call "$restaurant" POST "/traps/$trap/requests" '{"days":120}' | jq -r .id)
call "$inspector" POST "/requests/$request/recommendation" '{"days":90}'
call "$supervisor" POST "/requests/$request/grant" '{"days":90}'
call "$restaurant" GET "/traps/$trap/assessment"  # 100 days are supportable, and 90 are on trial
```

## Routes

"Staff" are inspectors, engineers and supervisors. A restaurant reaches only its own traps and
requests, and a hauler only their own loads. Bodies are JSON, and `?` marks an optional field.

| Route | Who | Body, or what it gives |
|-|-|-|
| `POST /accounts` | administrator | `name`, which no account may have yet, and `role`. Gives a `code` to hand over, good for a week |
| `GET /accounts` | administrator | |
| `POST /accounts/:id/reset` | administrator | Ends the password and any earlier code, and gives a new `code` |
| `DELETE /accounts/:id` | administrator | Disables the account |
| `POST /accounts/:id/enable` | administrator | Undoes that |
| `POST /join` | anyone | `code`, `password` |
| `POST /login` | anyone | `name`, `password`. Gives a bearer `token` |
| `POST /logout` | anyone signed in | |
| `PUT /password` | anyone signed in | `old_password`, `new_password`. Gives a new `token` |
| `PUT /segments/:id` | engineer | `drains_to`, which is null where the map ends |
| `GET /segments` | staff | |
| `POST /blockages` | inspector, engineer | `segment`, `date`, `note?` |
| `GET /blockages`, `/blockages/:id` | staff | |
| `GET /blockages/:id/traps` | staff | The traps that drain through it |
| `POST /traps` | inspector | `restaurant` (an account's id), `name`, `segment`, `depth_mm`, `standard_days` |
| `PUT /traps/:id/segment` | engineer | `segment` |
| `GET /traps`, `/traps/:id` | restaurant, hauler, staff | |
| `GET /traps/:id/assessment` | restaurant, staff | The interval in force, the exception, the supportable days, each period's rate, the days of doubtful cleanings, recent blockages, and its item in the `schedule`. A revoked exception's `reason` is `faster_buildup`, `over_limit`, `untested`, `overdue` or `by_supervisor` |
| `GET /traps/:id/history` | restaurant, staff | Each step that was taken, with its note, in the order saved. `by` is empty where nobody took it, as for a lapse |
| `GET /schedule` | restaurant, staff | When each trap is due: the never cleaned, and then the earliest first. Filter by `state`: `current`, `overdue` or `never_cleaned`, and by `due_by`, a date, which keeps the never cleaned too |
| `POST /traps/:id/notices` | inspector | `note?`. For a trap that isn't current and has no open notice. Gives `answer_by` |
| `GET /traps/:id/notices` | restaurant, staff | Oldest first. A `status` is `open`, `answered`, `missed` or `canceled`. A `cancellation` is null, or has `by`, `on` and `note` |
| `POST /traps/:id/notices/:notice/cancellation` | supervisor | `note?`. For a notice that's open or missed. Gives the notice |
| `POST /loads` | hauler | `cleanings`, each with `trap`, `date`, `grease_mm`, `solids_mm`, `liters`. A cleaning may be on several of a hauler's loads, with the same layers |
| `DELETE /loads/:id` | hauler | Withdraws a load that has no receipt |
| `POST /loads/:id/receipt` | plant | `liters` |
| `GET /loads`, `/loads/:id` | hauler, plant, staff | Filter by `standing`: `awaiting_receipt`, `confirmed` or `disputed` |
| `POST /traps/:id/requests` | restaurant | `days`, `note?` |
| `POST /requests/:id/withdrawal` | restaurant | `note?` |
| `POST /requests/:id/recommendation` | inspector | `days`, `note?` |
| `POST /requests/:id/review` | engineer | `blockages` to clear, from the request's `unreviewed_blockages`, and `note?` |
| `POST /requests/:id/grant` | supervisor | `days`, `note?`. An overdue trap is refused |
| `POST /requests/:id/denial` | staff | `note?` |
| `GET /requests`, `/requests/:id` | restaurant, staff | Filter by `stage`: `awaiting_inspector`, `awaiting_engineer`, `awaiting_supervisor`, `granted`, `denied` or `withdrawn` |
| `POST /traps/:id/revocation` | supervisor | `note?` |
| `GET /healthz` | anyone | |

A list gives `items` and `next`. Pass `next` as `from` for the following page, and `limit` for up
to 200 items. A refusal gives an `error` code and a `message`. A write that repeats an
`idempotency-key` header within a day is done only once. Send one with each load, since a load that's
sent twice without it is taken as two. A route whose fields are all optional still needs `{}` as its
body.

An item in the schedule has `trap`, `name`, `interval_days`, the `exception`'s status,
`last_cleaned`, `due_on`, `state`, `days_overdue` and the latest `notice`'s status. Its
`awaiting_receipt` hints that a later cleaning is on a load with no receipt yet. A trap whose due
date moves while you page through the schedule may be on two pages, or on none.

## How sure it is

The numbers are those of the rules in NOTES.md. src/meaning.stet defines the claims' words in terms
of the stored rows, apart from the code that works them out.

"Credible" means only that a load's total liters agreed with the plant's receipt. Which traps were
pumped, on which days, and what layers they had are the hauler's word. So no proof here shows that a
cleaning really happened, or that a trap really stays within its limit. REVIEWS.md has examples.

**Proved about what's worked out from the stored data:**
- (1) A load is confirmed exactly when it has a receipt and its total is within 5% of the receipt.
- (1, 6) A trap's records of one day are one cleaning. It's credible exactly when one of them is on
  a confirmed load, and its layers are the greatest among those.
- (6) A load's cleanings pass their check exactly when each fits a trap that's there, none is dated
  ahead, no trap comes twice, and that same hauler has recorded no other grease or solids for the
  trap on that day.
- (1) A trap's periods run from each of its credible cleanings to the next, oldest first, with none
  left out or repeated. One is clear exactly when no cleaning was recorded inside it.
- (2) A trap's days to the limit are the most whole days, up to 3,650, in which it fills no more
  than a quarter of its depth at its fastest rate. A rate is the layers that a credible cleaning
  found, over the days since the one before. Every hauler's credible reading counts, however old,
  but those of the trap's first credible cleaning give no rate.
- (3) A trap's blockages are exactly those of the last 365 days in its segment or downstream, and an
  open request waits on just those that haven't been cleared.
- (4) A recommendation or a grant passes its check exactly when the request is waiting for
  it, two clear periods began in the last 730 days and ended within the limit, and its days fit. To
  fit, they have to be more than the interval in force, and no more than either the step before or
  the days to the limit. A grant also needs a trap that isn't overdue.
- (4) A review passes its check exactly when the request is open and recommended, and the review
  names one or more blockages that it's waiting on, and no others.
- (11) A cancellation passes its check exactly when the notice is open or missed. A canceled notice
  is never open, missed or answered.
- (5, 10) An exception in force is due to change by the first of these that applies, and
  otherwise stays as it is. A period tests it if it ends after the day of the grant, is at least 80%
  as long as the granted interval, and is longer than the old one. That's the interval that was in
  force just before the grant, or for an earlier release's grant, the standard one.
  1. It's revoked as `overdue` if it was in force when a notice's 30 days ran out, neither answered
     nor canceled. A trial whose last day is no later than the notice's lapses instead.
  2. A trial lapses once its three intervals are over.
  3. It's revoked as `faster_buildup` if it's longer than the days to the limit.
  4. It's revoked as `over_limit` if a period ended over the limit after the day of the grant.
  5. A trial is confirmed if two clear periods test it.
  6. A confirmed one is revoked as `untested` if fewer than two periods test it, clear or not.
- (10) After a missed notice, only a new grant can give the trap more than its standard interval,
  even if the notice is canceled later. A notice revokes nothing more once it's been canceled.
- The interval in force is the exception's if that's confirmed or still on trial, and otherwise the
  standard one.
- (9) A trap is due on the day of its latest credible cleaning plus the interval in force. It's
  current through that day, and overdue after it. With no credible cleaning it's neither.
- (10) An exception that has lapsed or been revoked, even if that isn't saved yet, has the same
  status on every later day, whatever notices are served, answered or canceled.

**Proved of every route,** and also checked before each change is saved:
- (2) No trap is ever left with an exception in force beyond its days to the limit.
- (5) No exception is left confirmed unless two credible cleanings after its grant each came at
  least 80% of its interval after the one before, and more than the old interval after it.
- (6) No credible reading is ever removed or changed, and no hauler adds a record of a trap for a
  day whose grease or solids differ from one that they already have.
- (3) Every trap and every blockage is put on a segment of the map, and no blockage is dated ahead.
- (4) An inspector recommends once, no more than was asked, and only with two clear periods that
  began in the last 730 days and ended within the limit. An engineer then clears only blockages that
  the request is waiting on. Each may deny only in their turn.
- (4) A new exception comes from a supervisor, with every recent blockage cleared and two
  such periods, for a trap that isn't overdue. It's longer than the interval in force and no longer
  than was recommended. It starts as a trial that day, and is saved together with its granted
  request and the interval that it replaces.
- (5, 10) Its status then changes only to the one that's due, or by a supervisor's revocation while
  it's in force. A receipt or a withdrawal saves what's due for every trap on the load, and a notice
  for its trap. No cleaning is dated after the day that it's recorded. No request is made during a
  trial, and one that follows a lapse or a missed notice's revocation saves it.
- (10) Only an inspector serves a notice, dated that day, on a trap that isn't current and has no
  open one. A receipt that leaves one of its traps current answers that trap's open notice. Only the
  plant answers a notice, and only one that's open on a trap that's then current.
- (11) Only a supervisor cancels a notice, in their own name and dated that day, and only one
  that's open or missed. A notice is never removed or changed in any other way, and one that's
  answered or canceled never changes at all.
- (1, 6) Cleanings come and go only with their load, and add up to its total. A load has one
  cleaning of each of its traps, and once it has a receipt it never changes.
- (8) Each step on a request, and each saved confirmation, revocation or lapse, enters the history
  once. Nothing else does, and neither the history nor a closed request ever changes.
- (8) A new entry for a lapse, or for a revocation as `overdue`, has an empty `by`, and its `at`
  is 00:00 UTC on the first day without the exception. Any other's `by` and `at` say whose call
  saved it, and when.
- (7) Only a trap's restaurant makes or withdraws its requests. Only the right role changes the
  accounts' roles, the map, a blockage, a trap or a load.

**Proved about replies:**
- (7) A restaurant's schedule and its lists of traps and requests have only its own, and it gets a
  trap, a request, an assessment, a history or notices only if they're its own. A hauler's list and
  lookup of loads give only their own.
- (7) The lookups in src/access.stet refuse another restaurant's trap or request just as if it
  weren't there. That every route makes them before it can give any other refusal is only tested.
- An assessment's interval, recent blockages and supportable days are those described above. It has
  supportable days exactly when two clear periods began in the last 730 days and ended within the
  limit. Its doubtful cleanings are exactly the days that have records but no credible one.
- (9) In the schedule and in an assessment, a trap's interval, last cleaning, due date, state and
  days overdue are those described above.
- (3) The segments upstream of a blockage are exactly those that drain through it, and the list of
  traps upstream has no others. That's for segments that drain to the end of the map, which every
  change to the map is checked for.

**Where the proofs stop.** They take the store's library and the clock on trust, and say nothing of
a call that panics or never ends.
- If the clock is set back, a missed notice may be open again, and a lapse or a revocation that
  wasn't saved yet may be undone. A receipt or a cancellation before the clock catches up can then
  keep that exception for good.
- Three rules are proved starting from an empty store: no exception is beyond its days to the limit,
  every confirmed one was tried, and every load adds up. When data is loaded, only the confirmations
  are checked.
- A proof about a reply ends at the record that a handler sends, and trusts the handler to pass the
  real caller and today's date.

**Only tested:**
- That the routes accept a fair request, act on the trap, load, request or notice that it names, and
  save the numbers and notes that were sent. The server is compared with a plain model, on generated
  actions.
- That a list leaves nothing out, its filters and pages, and a reply's other fields, such as an
  assessment's `exception` and `periods`, and a load's `standing`. That a doubtful day is listed
  only once. The schedule's order, and its `exception`, `awaiting_receipt` and `notice`. That
  `overdue` is a grant's last refusal.
- That a grant never replaces an exception whose revocation is still to enter the history.
- That a page of the schedule takes under a second with 3,000 traps of 36 cleanings each. It takes
  about 30 ms. It reads each trap back to its latest credible cleaning, so by hand it was 2 s with a
  million records that were all disputed.
- That a trap can have thousands of canceled notices. Its schedule, assessment and next notice read
  them all, which by hand took up to 40 ms with 2,700 that had the longest notes.
- That a full truck's cleanings can be on 1,000 loads. Each new load reads that day's other records,
  which by hand took under 0.2 s with 4,500 such loads.
- That earlier releases' data opens with nothing lost, and its untested confirmations are revoked.
- That no count, order or id tells a restaurant about another's traps, cleanings, requests or
  notices.
- (12) That an invitation never opens or changes an account that already exists.
- Which roles may read what, beyond the above, and accounts and quotas.
- That a trap has one open request. The store also checks that before each change is saved.
- That a receipt and a withdrawal finish for a full truck whose traps have a cleaning on every day
  since 2000. That takes seconds, and other writes wait for it. The time grows with the records: by
  hand, it was 6 s with five haulers' records of every day, and those routes are allowed 60 s.
- Races, crashes and disk faults.
