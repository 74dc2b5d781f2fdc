# Grease trap cleaning exceptions

An HTTP service that judges restaurants' requests to clean their grease traps less often.

Haulers record each truckload's cleanings, and the disposal plant gives a receipt for it. From the
cleanings that the receipts bear out, the service works out how fast each trap fills, and the
longest interval that it supports. A restaurant asks, an inspector recommends, an engineer reviews
any recent blockage downstream, and a supervisor grants a trial. Later cleanings confirm or revoke
it. NOTES.md has the numbers that this goes by, and the open questions.

## Running it

    stet build
    ADMIN_NAME=admin ADMIN_PASSWORD='admin password' tmp/main

It listens on `HOST` (127.0.0.1) and `PORT` (8080), and keeps its data in the folder `DATA` (data).
The administrator is added on the first start, and invites everyone else.

This takes one trap from its registration to a trial. It needs curl, jq and GNU date.

```sh
call() { curl -sS -X "$2" "127.0.0.1:8080$3" ${1:+-H "Authorization: Bearer $1"} ${4:+--json "$4"}; }
log_in() { call "" POST /login "{\"name\":\"$1\",\"password\":\"$1 password\"}"; }
admin=$(log_in admin | jq -r .token)
for role in restaurant hauler plant inspector engineer supervisor; do
  code=$(call "$admin" POST /accounts "{\"name\":\"$role\",\"role\":\"$role\"}" | jq -r .code)
  call "" POST /join "{\"code\":\"$code\",\"password\":\"$role password\"}"
  eval "$role=$(log_in $role | jq -r .token)"
done

call "$engineer" PUT /segments/elm '{"drains_to":null}'
trap=$(call "$inspector" POST /traps "{\"restaurant\":$(log_in restaurant | jq .id),
  \"name\":\"Elm Diner\",\"segment\":\"elm\",\"depth_mm\":1000,\"standard_days\":30}" | jq -r .id)
for age in 60 30 0; do
  load=$(call "$hauler" POST /loads "{\"cleanings\":[{\"trap\":\"$trap\",
    \"date\":\"$(date -u -d "$age days ago" +%F)\",
    \"grease_mm\":50,\"solids_mm\":25,\"liters\":900}]}" | jq -r .id)
  call "$plant" POST "/loads/$load/receipt" '{"liters":880}'
done

request=$(call "$restaurant" POST "/traps/$trap/requests" '{"days":120}' | jq -r .id)
call "$inspector" POST "/requests/$request/recommendation" '{"days":90}'
call "$supervisor" POST "/requests/$request/grant" '{"days":90}'
call "$restaurant" GET "/traps/$trap/assessment"  # 100 days are supportable, and 90 are on trial
```

## Routes

"Staff" are inspectors, engineers and supervisors. A restaurant reaches only its own traps and
requests, and a hauler only their own loads. Bodies are JSON, and `?` marks an optional field.

| Route | Who | Body, or what it gives |
|-|-|-|
| `POST /accounts` | administrator | `name`, `role`. Gives a `code` to hand over, good for a week |
| `GET /accounts` | administrator | |
| `POST /accounts/:id/reset` | administrator | Ends the password, and gives a new `code` |
| `DELETE /accounts/:id` | administrator | Disables the account |
| `POST /accounts/:id/enable` | administrator | Undoes that |
| `POST /join` | anyone | `code`, `password` |
| `POST /login` | anyone | `name`, `password`. Gives a bearer `token` |
| `POST /logout` | anyone signed in | |
| `PUT /password` | anyone signed in | `old_password`, `new_password`. Gives a new `token` |
| `PUT /segments/:id` | engineer | `drains_to`, which is null where the map ends |
| `GET /segments` | staff | |
| `POST /blockages` | inspector, engineer | `segment`, `date`, `note?` |
| `GET /blockages`, `/blockages/:id` | staff | |
| `GET /blockages/:id/traps` | staff | The traps that drain through it |
| `POST /traps` | inspector | `restaurant` (an account's id), `name`, `segment`, `depth_mm`, `standard_days` |
| `PUT /traps/:id/segment` | engineer | `segment` |
| `GET /traps`, `/traps/:id` | restaurant, hauler, staff | |
| `GET /traps/:id/assessment` | restaurant, staff | The interval in force, the exception, the supportable days, each period's rate, doubtful cleanings and recent blockages |
| `GET /traps/:id/history` | restaurant, staff | Each step that was taken, with its note |
| `POST /loads` | hauler | `cleanings`, each with `trap`, `date`, `grease_mm`, `solids_mm`, `liters` |
| `DELETE /loads/:id` | hauler | Withdraws a load that has no receipt |
| `POST /loads/:id/receipt` | plant | `liters` |
| `GET /loads`, `/loads/:id` | hauler, plant, staff | Filter by `standing`: `awaiting_receipt`, `confirmed` or `disputed` |
| `POST /traps/:id/requests` | restaurant | `days`, `note?` |
| `POST /requests/:id/withdrawal` | restaurant | `note?` |
| `POST /requests/:id/recommendation` | inspector | `days`, `note?` |
| `POST /requests/:id/review` | engineer | `blockages` to clear, from the request's `unreviewed_blockages`, and `note?` |
| `POST /requests/:id/grant` | supervisor | `days`, `note?` |
| `POST /requests/:id/denial` | staff | `note?` |
| `GET /requests`, `/requests/:id` | restaurant, staff | Filter by `stage`: `awaiting_inspector`, `awaiting_engineer`, `awaiting_supervisor`, `granted`, `denied` or `withdrawn` |
| `POST /traps/:id/revocation` | supervisor | `note?` |
| `GET /healthz` | anyone | |

A list gives `items` and `next`. Pass `next` as `from` for the following page, and `limit` for up
to 200 items. A refusal gives an `error` code and a `message`. A write that repeats an
`idempotency-key` header is done only once.

## How sure it is

**Proved,** taking the store's library on trust:
- A load is confirmed exactly when it has a receipt and its total is within 5% of it. A cleaning is
  credible exactly when its load is confirmed, and rates run only between credible cleanings.
- The days to the limit are the most whole days, up to 3,650, that keep the layers within a quarter
  of the depth at every one of those rates.
- The blockages found for a segment are exactly those of the last 365 days in it or downstream.
- Given a trap's evidence and blockages, a grant succeeds exactly when the request is open and
  recommended for at least that long, every blockage is cleared, there are two clear periods, and
  the interval is longer than the current one and within the days to the limit.
- Given its evidence, an exception is revoked exactly when it exceeds the days to the limit or a
  later cleaning was over the limit. Otherwise a trial is confirmed exactly when two later clear
  periods test it in time. Judging never brings back one that has ended.
- No route changes a load that has a receipt, a closed request or the history. Only the right role
  changes the accounts' roles, the map, a blockage, a trap, a load or a request.
- Looking up a trap, a request or a load by id never gives a restaurant or a hauler another's.

**Checked before every change is saved,** and tested:
- No exception in force exceeds the days to the limit, after a grant or after a receipt.
- A new exception comes from a supervisor, after the recommendation and the reviews. Its status
  then changes only as the evidence says, or by a supervisor's revocation.
- Cleanings come and go only with their load, and add up to its total.

**Only tested:** that the routes hand those functions the right trap's records, in order of date,
and send back their answers; which periods are clear; the list of traps upstream of a blockage; who
may read what, including in lists; accounts; quotas; and races, crashes and disk faults.
