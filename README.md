# Grease trap cleaning exceptions

A grease trap catches kitchen fat before it reaches the sewer, and a city makes each restaurant
clean its trap at a standard interval. This HTTP service lets the city allow a longer interval,
called an exception, where measurements show that the trap fills slowly.

## How it works

1. A hauler pumps out some traps, and sends in the truckload. The **load** has a **record** for each
   trap, which gives the day, the layers of grease and solids that were found, and the liters.
2. The disposal plant gives a receipt for the load. The load is confirmed if its total is within 5%
   of the plant's figure, and otherwise it's disputed.
3. A trap's records of one day are one **cleaning**. That's **credible** if any of them is on a
   confirmed load, and otherwise it's **doubtful**. A **period** runs from one credible cleaning to
   the next, and is **clear** if no doubtful cleaning is inside it.
4. Grease and solids together may fill 25% of a trap's depth. The service works out how many days
   the trap needs to reach that **limit** at the fastest rate of any period. Once there are two
   recent clear periods that ended within the limit, those days are **supportable**.
5. A restaurant asks for a longer interval, an inspector recommends one, an engineer reviews any
   recent blockage downstream, and a supervisor grants an **exception**. It begins as a **trial**,
   which later cleanings confirm or revoke, or which lapses. When it ends, the trap goes back to its
   standard interval.
6. A schedule shows when each trap is due. An inspector may serve a **notice** on one that's
   overdue. If no credible cleaning makes the trap current within 30 days, it loses its exception.

NOTES.md has the exact rules, and AGENTS.md says where things are in the code.

## Running it

Build the server and start it. It keeps running until you press Ctrl-C.

```sh
stet build
ADMIN_NAME=admin ADMIN_PASSWORD='admin password' tmp/main
```

It listens on `HOST` (127.0.0.1) and `PORT` (8080), and keeps its data in the folder `DATA` (data).
The administrator is added on the first start, and invites everyone else.

Then paste this into a second terminal. It takes one trap from its registration to a trial, on a
server that has no data yet. It needs curl 7.82 or later, jq and GNU date.

```sh
call() {
  curl -sS -X "$2" "127.0.0.1:8080$3" -H "Authorization: Bearer $1" --json "${4:-}" |
    jq -cr "${5:-.}"
}
log_in() { call "" POST /login "{\"name\":\"$1\",\"password\":\"$1 password\"}" "$2"; }

admin=$(log_in admin .token)
for role in restaurant hauler plant inspector engineer supervisor; do
  code=$(call "$admin" POST /accounts "{\"name\":\"$role\",\"role\":\"$role\"}" .code)
  call "" POST /join "{\"code\":\"$code\",\"password\":\"$role password\"}"
  eval "$role=$(log_in $role .token)"
done

call "$engineer" PUT /segments/elm '{"drains_to":null}'
trap=$(call "$inspector" POST /traps "{\"restaurant\":\"$(log_in restaurant .id)\",
  \"name\":\"Elm Diner\",\"segment\":\"elm\",\"depth_mm\":1000,\"standard_days\":30}" .id)
for age in 60 30 0; do
  load=$(call "$hauler" POST /loads "{\"cleanings\":[{\"trap\":\"$trap\",
    \"date\":\"$(date -u -d "$age days ago" +%F)\",
    \"grease_mm\":50,\"solids_mm\":25,\"liters\":900}]}" .id)
  call "$plant" POST "/loads/$load/receipt" '{"liters":880}' '{standing}'
done

request=$(call "$restaurant" POST "/traps/$trap/requests" '{"days":120}' .id)
call "$inspector" POST "/requests/$request/recommendation" '{"days":90}' '{stage}'
call "$supervisor" POST "/requests/$request/grant" '{"days":90}' '{stage}'
call "$restaurant" GET "/traps/$trap/assessment" "" \
  '{supportable_days, interval_days, status: .exception.status}'
```

The last argument of `call` picks what to show of the reply. The trap gains 75 mm every 30 days, so
it needs 100 days to reach its limit of 250 mm, and the example prints this:

```text
{"id":"elm","drains_to":null}
{"standing":"confirmed"}
{"standing":"confirmed"}
{"standing":"confirmed"}
{"stage":"awaiting_supervisor"}
{"stage":"granted"}
{"supportable_days":100,"interval_days":90,"status":"trial"}
```

Data from earlier releases opens as it is, but they may not open it afterward, so take a backup
first. If one left an exception confirmed that its cleanings show to be untested, it's revoked at
the start. Their entries in the history stay as they are, so one for a lapse or a missed notice may
name whoever's call saved it, and have that call's time.

## Routes

"Staff" are inspectors, engineers and supervisors. A restaurant reaches only its own traps and
requests, and a hauler only their own loads. Bodies are JSON, and `?` marks an optional field.

| Route | Who | Body, or what it gives |
|-|-|-|
| `POST /accounts` | administrator | `name`, which no account may have yet, and `role`. Gives a `code` to hand over, good for a week |
| `GET /accounts` | administrator | |
| `POST /accounts/:id/reset` | administrator | Ends the password and any earlier code, and gives a new `code` |
| `DELETE /accounts/:id` | administrator | Disables the account |
| `POST /accounts/:id/enable` | administrator | Undoes that |
| `POST /join` | anyone | `code`, `password` |
| `POST /login` | anyone | `name`, `password`. Gives a bearer `token` |
| `POST /logout` | anyone signed in | |
| `PUT /password` | anyone signed in | `old_password`, `new_password`. Gives a new `token` |
| `PUT /segments/:id` | engineer | `drains_to`, which is null where the map ends |
| `GET /segments` | staff | |
| `POST /blockages` | inspector, engineer | `segment`, `date`, `note?` |
| `GET /blockages`, `/blockages/:id` | staff | |
| `GET /blockages/:id/traps` | staff | The traps that drain through it |
| `POST /traps` | inspector | `restaurant` (an account's id), `name`, `segment`, `depth_mm`, `standard_days` |
| `PUT /traps/:id/segment` | engineer | `segment` |
| `GET /traps`, `/traps/:id` | restaurant, hauler, staff | |
| `GET /traps/:id/assessment` | restaurant, staff | The interval in force, the exception, the supportable days, each period's rate, the days of doubtful cleanings, recent blockages, and its item in the `schedule`. A revoked exception's `reason` is `faster_buildup`, `over_limit`, `untested`, `overdue` or `by_supervisor` |
| `GET /traps/:id/history` | restaurant, staff | Each step that was taken, with its note, in the order saved. `by` is empty where nobody took it, as for a lapse |
| `GET /schedule` | restaurant, staff | When each trap is due: the never cleaned, and then the earliest first. Filter by `state`: `current`, `overdue` or `never_cleaned`, and by `due_by`, a date, which keeps the never cleaned too |
| `POST /traps/:id/notices` | inspector | `note?`. For a trap that isn't current and has no open notice. Gives `answer_by` |
| `GET /traps/:id/notices` | restaurant, staff | Oldest first. A `status` is `open`, `answered`, `missed` or `canceled`. A `cancellation` is null, or has `by`, `on` and `note` |
| `POST /traps/:id/notices/:notice/cancellation` | supervisor | `note?`. For a notice that's open or missed. Gives the notice |
| `POST /loads` | hauler | `cleanings`, which are the load's records, each with `trap`, `date`, `grease_mm`, `solids_mm`, `liters`. A cleaning may be on several of a hauler's loads, with the same layers |
| `DELETE /loads/:id` | hauler | Withdraws a load that has no receipt |
| `POST /loads/:id/receipt` | plant | `liters` |
| `GET /loads`, `/loads/:id` | hauler, plant, staff | Filter by `standing`: `awaiting_receipt`, `confirmed` or `disputed` |
| `POST /traps/:id/requests` | restaurant | `days`, `note?` |
| `POST /requests/:id/withdrawal` | restaurant | `note?` |
| `POST /requests/:id/recommendation` | inspector | `days`, `note?` |
| `POST /requests/:id/review` | engineer | `blockages` to clear, from the request's `unreviewed_blockages`, and `note?` |
| `POST /requests/:id/grant` | supervisor | `days`, `note?`. An overdue trap is refused |
| `POST /requests/:id/denial` | staff | `note?` |
| `GET /requests`, `/requests/:id` | restaurant, staff | Filter by `stage`: `awaiting_inspector`, `awaiting_engineer`, `awaiting_supervisor`, `granted`, `denied` or `withdrawn` |
| `POST /traps/:id/revocation` | supervisor | `note?` |
| `GET /healthz` | anyone | |

A list gives `items` and `next`. Pass `next` as `from` for the following page, and `limit` for up to
200 items. A refusal gives an `error` code and a `message`. A write that repeats an
`idempotency-key` header within a day is done only once. Send one with each load, since a load
that's sent twice without it is taken as two. A route whose fields are all optional still needs `{}`
as its body.

An item in the schedule has `trap`, `name`, `interval_days`, the `exception`'s status,
`last_cleaned`, `due_on`, `state`, `days_overdue` and the latest `notice`'s status. Its
`awaiting_receipt` hints that a later cleaning is on a load with no receipt yet. A trap whose due
date moves while you page through the schedule may be on two pages, or on none.

## Limits

- The service takes the hauler's word. A 1-liter record on a good load is credible, even for a
  cleaning that was disputed. A bad reading can be withdrawn before its receipt, and counts for
  nothing on a disputed load. Records with no receipt can make a trial lapse, and only their hauler
  can withdraw them. A cleaning that nobody recorded makes its period look slower than it was.
- Three cleanings on three days running can support 3,650 days.
- A receipt or a cancellation after a notice's 30 days doesn't keep the exception. A lapse drops a
  trap to its standard interval even if it had a confirmed one before.
- A trap can't be corrected, closed or handed on, and its moves aren't in its history. Nothing acts
  on one that fills too fast for its standard interval, or on a blockage after a grant.
- An administrator can't be removed, and a disabled account can't be reset.
- A wrong clock can leave lasting marks, and `/healthz` says `ok` while writes are refused.

## What's proved and what's tested

`stet prove` checks the proofs, and `stet test --scripts` runs the tests. The numbers here are those
of the rules in NOTES.md.

**These are proved.** Most of the rules about changes are also checked before each one is saved.
- (1, 2, 3, 9) A load's standing, and a trap's cleanings, periods, supportable days, recent
  blockages, interval and due date, are worked out from the stored rows as this page and NOTES.md
  say.
- (2, 5) No route leaves an exception in force beyond its days to the limit, or confirmed without
  having been tried twice.
- (4) A new exception takes an inspector's recommendation, an engineer's review of each recent
  blockage, a supervisor's grant and enough evidence, on a trap that isn't overdue.
- (5, 10) An exception's status changes only as NOTES.md says, and one that has ended stays so.
- (6) No route changes a load that has its receipt, or removes or changes a credible reading. The
  check of a new load never refuses it for another hauler's record.
- (7) Only a trap's restaurant makes or withdraws its requests. A restaurant is shown only its own
  traps, with their requests, assessments, histories and notices, and a hauler only their own loads.
- (8) The history has each step once, with the right name and time, and is never rewritten.
- (10, 11) Notices are served, answered and canceled only by the right role, and only when they may
  be. One that's answered or canceled never changes.

**Where the proofs stop.** They take the store's library and the clock on trust, and say nothing of
a call that panics or never ends.
- "Credible" means only that a load's total liters agreed with the plant's receipt. No proof shows
  that a cleaning really happened, or that a trap really stays within its limit.
- If the clock is set back, a missed notice may be open again, and a lapse or a revocation that
  wasn't saved yet may be undone. A receipt or a cancellation before the clock catches up can then
  keep that exception for good.
- Three rules are proved starting from an empty store: no exception is beyond its days to the limit,
  every confirmed one was tried, and every load adds up. When data is loaded, only the confirmations
  are checked.
- A proof about a reply ends at the value that a handler sends, and trusts the handler to pass the
  real caller and today's date.
- The list of traps upstream of a blockage is proved to have no others only for segments that drain
  to the end of the map, which every change to the map is checked for.

**These are only tested.**
- The routes accept a fair request, act on the row that it names, and save the numbers and notes
  that were sent. The server is compared with a plain model, on generated actions.
- Lists are complete and in order, and their filters and pages work. The rest of each reply is
  right, such as an assessment's `exception` and `periods`, and so is the order of refusals.
- No refusal, count, order or id tells a restaurant about another's traps. Only the lookups in
  src/access.stet are proved to refuse another's trap or request as if it weren't there.
- (12) An invitation never opens or changes an existing account. Accounts, quotas and the rest of
  who may read what are only tested too.
- A trap has one open request, which the store also checks on each change. A grant never replaces an
  exception whose revocation is still to enter the history.
- Earlier releases' data opens with nothing lost, and its untested confirmations are revoked.
- The service copes with races, crashes and disk faults.
- It copes with large data. A page of the schedule takes under a second with 3,000 traps of 36
  cleanings each, a trap can have 1,000 canceled notices, and a cleaning can be on 1,000 loads. A
  receipt or a withdrawal takes seconds if a full truck's traps were cleaned daily since 2000. Other
  writes wait for it, and it's allowed 60 s.
