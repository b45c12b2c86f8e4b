# Offline grant collections

An HTTP service that tracks monthly grants across pay points that lose their connection. Officers
enter beneficiaries, awards and stand-in collectors. Each pay point downloads a list of amounts
due, uploads what it paid, and reports that it's done. The service assigns payments to the oldest
months, works out back pay, and sends double collections and other conflicts to a supervisor.
Staff record the cash that goes out with each list, and any difference goes to a supervisor too.
NOTES.md has the rules.

## Running it

    stet build
    OFFICER_TOKENS=olga:olga-token-0123456789 SUPERVISOR_TOKENS=sipho:sipho-token-0123456789 tmp/main

| Setting | Meaning |
|-|-|
| `OFFICER_TOKENS`, `SUPERVISOR_TOKENS` | Required. `name:token` pairs with commas between them. Use long random tokens |
| `PROTECTED_MINIMUM` | What recovery leaves of a month's grant, in cents. The default is 50000. A change applies from next month |
| `HOST`, `PORT`, `HOSTS` | Where it listens, 127.0.0.1:8080 by default, and the names that it answers to |
| `DATA` | The folder for its data, `data` by default. All of the data is also kept in memory |

**Keep the machine's clock right, because the service believes it.** If it's months fast, a list
that's issued then lapses its people's months up to that date, and so does any other change to their
accounts. Those months stay lapsed when the clock is put right.

**Replace a lost or stolen pay point's token at once,** by `POST /pay-points/:id/token`. Uploads have
no limit, so until you do, whoever has it can charge made-up payments to anyone, and fill the server's
memory with them.

If your data is from a build that didn't record the protected minimum, take a backup, and keep
`PROTECTED_MINIMUM` as it was for the first start. That value is used for all the months so far that
weren't saved. The older build can't read the data afterward.

Take a backup too before upgrading from a build that couldn't query any payment, since that one won't
start on this one's data. A lowering that it saved isn't undone when the award is put back, so what
had lapsed or was written off is then owed again.

The same goes for a build that didn't record cash. Its lists have a null `offered`, and stay
`uncounted` until they're given a returned bag. Record what such a list was sent first, or all that
it paid shows as a surplus.

Take one before upgrading from a build that couldn't assign payments too, since it won't start once
one has been assigned. The payments to unknown beneficiaries that it left open can be assigned.

Take one too before upgrading from a build that didn't record raises or number its write-offs. Its data
opens with the same amounts, so **what it got wrong stays wrong.** Reject one of any slip that it charged
twice. If it asked someone to repay more than she was handed, entering her award again cancels the
excess. Its data doesn't always say enough for today's rules, and then the answer is that build's:

- Taking back its raise leaves lapsed what had lapsed only if the raise was entered this month or in the
  three before, and only for what went beyond any older award. Otherwise what she collected may pay what
  had lapsed, and be offered again.
- If it lowered a month twice after the three months to collect it, putting back the second lowering
  may undo the first, and make owed what had lapsed. Putting back any lowering of its own may cancel
  an earlier one's write-off, in place of what she was owed.
- If it made a write-off after a payment's upload, rejecting that payment may cancel its earlier
  write-offs too.
- If it took an upload of back pay after a stop, and that's written off, the back pay is owed again when
  the grant is put back.

This enters a pensioner, and pays her month from a list:

```sh
send() { curl -sS "127.0.0.1:8080$2" -H "Authorization: Bearer $1" ${3:+--json "$3"}; echo; }
field() { python3 -c "import json, sys; print(json.load(sys.stdin)['$1'])"; }
staff=sipho-token-0123456789
today=$(TZ=SAST-2 date +%F)

qunu=$(send $staff /pay-points '{"name": "Qunu"}')
device=$(echo "$qunu" | field token)
nomsa=$(send $staff /beneficiaries '{"name": "Nomsa Dlamini", "id_number": "5001010000001",
  "pay_points": ["'$(echo "$qunu" | field id)'"]}' | field id)
send $staff /beneficiaries/$nomsa/awards '{"from": "'${today%-*}'", "amount": 231500}'

list=$(send $device /lists '{}' | field id)
send $device /lists/$list/payments '{"payments": [{"receipt": "1", "beneficiary": "'$nomsa'",
  "collector": "5001010000001", "paid_on": "'$today'", "amount": 231500}]}'
send $device /lists/$list/report '{"payment_count": 1}'
send $staff /beneficiaries/$nomsa/statement
```

## Routes

Amounts are in cents, months are written `2027-03`, and days `2027-03-01`. A field marked `?` may be
left out. A refusal looks like `{"error": "code", "message": "…"}`. A long list comes in pages of
`items`: pass its `next` as `?from=`, and up to 200 as `?limit=`. A staff member who may have to
send a write again should give it an `Idempotency-Key` header.

| Officers and supervisors | Body or result |
|-|-|
| `POST /beneficiaries`, `PUT /beneficiaries/:id` | `name`, `id_number`, `pay_points` |
| `GET /beneficiaries`, `GET /beneficiaries/:id` | Search with `?id_number=` |
| `POST /beneficiaries/:id/awards` | `from`, `through?`, `amount`. Returns the `back_pay`, which leaves out what lapses again |
| `POST /beneficiaries/:id/stand-ins` | `name`, `id_number`, `from`, `through?` |
| `POST /beneficiaries/:id/stand-ins/:stand_in_id/end` | `through`, their last day |
| `GET /beneficiaries/:id/statement` | Each month's amounts, the awards, and any overpayment |
| `GET /beneficiaries/:id/payments` | Each payment, and the months that it paid |
| `GET /pay-points` | Each one, with what it's `charged`, and its `unreported_list` if it has one |
| `POST /lists/:id/cash` | `kind` (`sent` or `returned`), `bag`, `amount`, and for supervisors `recount?`. Returns the list, with 201, or with 200 if the bag already has that amount. Another amount gets 409 unless it's a recount |
| `GET /lists/:id` | `id`, `pay_point`, `month`, `status`, `offered` (its total when it was issued), `sent`, `returned`, `paid`, `short`, `undecided`, `charged`, `written_off` and `accepted`. `cash` has each entry's `kind`, `bag`, `amount`, `recount`, `entered_by` and `entered_at` |
| `GET /lists` | The same without `cash`, oldest first. Filter with `?pay_point=`, `?status=` or both |
| `GET /lists/:id/payments` | The payments that first came with it |

| Pay points | Body or result |
|-|-|
| `POST /lists` | Returns a new list, or 409 until the last one is reported on |
| `GET /lists/current` | The unreported list again, as after a lost download |
| `POST /lists/:id/payments` | `payments`, each with `receipt`, `beneficiary`, `collector` (an ID number), `paid_on` and `amount`. Each comes back `recorded` or `duplicate` |
| `POST /lists/:id/report` | `payment_count`. It gets 409 if fewer have arrived |

| Supervisors | Body or result |
|-|-|
| `POST /pay-points` | `name`. Returns the pay point's `token`, once |
| `POST /pay-points/:id/token` | Returns a new token, and ends the old one |
| `GET /conflicts`, `GET /conflicts/:id` | The open ones, oldest first, or `?status=closed` |
| `POST /conflicts/:id/decision` | One of the decisions below |
| `POST /payments/:id/query` | `{}`. Returns the payment's conflict, with the reason `disputed`, or 409 if it's already rejected |

| A conflict about | Its `reasons` | Decisions |
|-|-|-|
| An overpayment | `double_collection`, `more_than_due`, `award_lowered` | `{"action": "recover", "amount": 231500, "months": 6}` or `{"action": "write_off", "amount": 231500}`, with the conflict's whole amount |
| One `payment` | `collector_not_allowed`, `not_on_list`, `after_report`, `receipt_reused`, `impossible_date`, `disputed` | `{"action": "accept"}`, or `{"action": "reject"}`, which makes it owed again unless it was an overpayment |
| A `payment` that's charged to nobody | `unknown_beneficiary` | `{"action": "assign", "beneficiary": "<id>"}`, or `{"action": "reject"}`. An id that nobody has gets 400 `unknown_beneficiary`, and a copy of one of their payments gets 409 `duplicate_payment` |
| A `list`'s shortage | `cash_short` | `{"action": "charge", "amount": 50000}` or `{"action": "write_off", "amount": 50000}`, with the conflict's whole amount |
| A `list`'s surplus | `cash_over` | `{"action": "accept", "amount": 50000}`, with the conflict's whole amount |

Assigning a payment makes it that person's, and accepts it. It pays their months as an upload with its
list would at that moment, so **assign it before its month lapses,** or it may be an overpayment. If the
pay point then uploads the same slip with their id, that's a `duplicate`. If they have that slip
already, and it wasn't rejected, the assignment is refused, so reject the copy.

A list is `unreported`, and then `uncounted` until it has a returned bag, even of 0. From then on its
`short` is `sent` − `returned` − `paid`, and it's `unbalanced` while any of that is undecided, or else
`settled`. A pay point repays a charge by returning another bag.

**Record a returned bag for every list that was sent cash.** A shortage may be a lost payment, so if
the cash was recorded before the report, none of the list's people's months lapse until it's first
`settled`. Their statements show its pay point in `awaiting`.

## Wrong answers that are still known

Check her statement after any of these. REVIEWS.md has the inputs for most.

**She may be paid twice.**

- An older payment is written off, a later month that she collected is stopped, the older payment is
  rejected, and the month is put back. That month is offered again.
- One extra payment is written off, and another is then overpaid. If both are rejected, the older one
  first, the newer one's amount is owed and the write-off stands. **Reject the newer one first.**
- A rejected payment is owed again if its overpayment was written off as that of a list from more than
  three months later.
- A late upload's overpayment is written off, and a lowered award is put back. The month may be owed again
  if a list from after the lowering paid too, or if the award was lowered or put back in parts.
- A raise puts held months back on the lists, even once it's taken back, though an offline pay point
  may have paid them.
- After a rejection or an instalment, a raise that's stopped before it's corrected can leave a little
  less lapsed than before, and as much more paid or owed. Rarely, so can a stop after a late upload.

**She may lose what's hers, or be asked for it.**

- A payment can't pay a month that lapsed before it was assigned, or while she wasn't on its list.
- If her month was stolen and she later collected another twice, rejecting the theft takes back that
  write-off, and gives her nothing.
- A raise is corrected after a list's issue, and a double collection from that list is written off.
  That counts as the correction's doing, so it pays a later raise's back pay.
- After an earlier lowering was written off, a stop that's put back can still cancel that write-off in
  place of what she was owed, where the stop moved money between months or took a rejected payment's
  credit.
- An old month is owed something, and a mistyped raise lapses again what an earlier lowering took from it.
  Taking the raise back takes what was owed, and leaves that lapsed.
- After two rejections, a stop that's partly put back can leave a little more lapsed and to repay than one
  lowering to that amount would.
- The minimum doesn't limit what a new award cancels of an overpayment, so she may get nothing that month.
- Any pay point can charge a payment to her, and she's short until it's rejected.

**A decision or a record may be lost.**

- If one lowering is being recovered and a later one was written off, putting back the later one cancels
  the recovery. A mistyped raise that cancels a write-off sends it to a supervisor again.
- With data from a build that didn't record the minimum, a rejection may cancel an older write-off, and
  leave its own payment to be recovered.
- Two real payments count once if they have the same pay point, receipt, person, collector, day and amount.
- A double collection that's assigned after its list's report has the reason `more_than_due`.
- A list with 200 sent bags can't be given a returned one, so it holds its people's months for good.
- After a kill, a journal that has been cut short opens without the payments that were cut.

## What's proved, and what's tested

### Proved

These hold for every call that returns, taking the store's word for how it keeps rows. A rule that
says "no route" is proved of the whole service. The others are proved of the code that does that job,
and it's only tested that a route gives that code what was asked for and saves its answer. Telling
who is calling is only tested too. The numbers are those of the rules in NOTES.md.

- **Payments (1, 2).** Recording a payment never refuses it, leaves that very payment stored, and adds
  just its amount to the beneficiary's account, if there's such a person. If it was there already, as it
  was typed or as an assignment corrected it, nothing changes. No route removes a payment or alters
  what was uploaded. It can only be accepted, rejected or assigned.
- **The minimum (3).** Each month gets the minimum that's recorded for its start, and keeps it.
  Instalments never cut the month's grant below that, even if its award is lowered afterward. No route
  changes the minimum, and no restart changes it for a month that has begun by the machine's clock.
  That a start records `PROTECTED_MINIMUM` is only tested. The minimum limits only instalments: all of
  a new award, even this month's, may go to cancel an overpayment.
- **Lapsing (4).** A month doesn't lapse before its date, or while that person is on a list that
  might have paid it. No route takes a person off a list before it's reported on, or before it's
  settled if it was sent cash before its report. No route redates a list or undoes a report. Who goes
  on a list, and that they do come off it, are only tested.
- **Every cent (5).** In every account, the money collected equals what paid a month plus what was
  overpaid, so no more is recovered than was overpaid. That money includes rejected payments. As a
  payment arrives, it goes to the oldest months that can be collected, and none of it is an overpayment
  while a month on its list is still owed. Where its money goes when an award is lowered afterward is
  only tested.
- **Repaying (6).** After any award or rejection, what's undecided and what's to recover come to no more
  than each month's lists paid her, less what was rejected of that.
- **Later months (6).** A month is paid only by money from lists of that month or later, and never by
  money that still counts as overpaid, decided or not. A payment reaches a later month only if a later
  list had paid its own month or an older one. It's charged to its list's month, and credited to that
  month if it's rejected.
- **Decisions (6).** No route writes off an overpayment, adds to a recovery or changes its instalment,
  unless a supervisor closes that person's conflict with that outcome, for all that was undecided. The
  outcome and the number of months are the ones asked for.
- **Write-offs.** A write-off changes nothing that's owed or being recovered. No route undoes one,
  except for up to what a supervisor credits to that account, or with a new award, for up to what's put
  down to lowered awards.
- **Rejections.** Crediting a rejected payment adds just that amount to what's owed, or takes it off
  what's to repay or was written off. It leaves alone the write-offs that are recorded as coming before
  the payment. Its month is owed more only once nothing is left of the later ones of that month's lists,
  or the next three months'. Keeping that record is only tested.
- **Back pay (7).** Each month is entitled to the last award entered that covers it. Back pay is
  exactly what a new award adds to earlier months, less what lapses again. All of it is owed, unless
  it cancels an overpayment, and a month that's owed more can be collected for three more months.
  After an award or a rejection, no month is left to collect while money from its own or a later list
  is undecided or still to be recovered. Which months an award covers is only tested.
- **Queries (8).** A supervisor's query changes nothing but the conflicts, and is refused just when
  the payment is unknown or rejected.
- **Putting an award back (9).** All that an award takes off the lapsed total is kept to lapse again. A
  raise makes owed none of what's recorded as having lapsed from the part that it puts back. Each step of
  a lowering leaves lapsed what it's told to, so far as the month has room. Keeping those records, and
  so the rule as a whole, is only tested, and **it has known exceptions** (above).
- **Bags (10).** A new bag adds just its amount to the list's `sent` or `returned`, a recount adds just
  the change, and a repeat changes nothing. A new bag or a recount is taken just while the list has
  fewer than 200 entries.
- **Differences (10).** Every cent of a list's `short` is undecided, charged, written off or accepted,
  and none of those is negative. A change away from zero is undecided, and one toward zero cancels
  what's undecided, then what's charged, then the rest. No route adds to what's charged, written off or
  accepted, unless a supervisor closes that list's conflict with that outcome, for all that was
  undecided. The outcome is the one asked for. What counts toward `paid`, and that nothing else takes
  a charge away, are only tested.
- **After the report (11).** No route lets a pay point change the bags or the `short` of a list that it
  has reported on. Each payment that then comes with that list is marked as awaiting acceptance. That
  the mark keeps it out of `paid` is only tested.
- **Cash and accounts (12).** Saving a list with its bags, or deciding its difference, changes no saved
  account or payment. That a statement then changes only by held months lapsing is only tested.
- **Assignments (1, 13).** No route assigns a payment unless a supervisor calls it and the payment is
  marked as charged to nobody. That the mark is right is checked on every change. Assigning saves it as
  that person's and as accepted, adds just its amount to their account, as a payment from its list's
  month, and changes no other account. It's refused, and changes nothing, just if nobody has that id or
  an unrejected payment of theirs is found with that slip. Finding those, refusing it on other conflicts,
  and that it opens no query, are only tested.
- **Upgrading** an older account never panics, and changes none of its months' amounts or its totals.

### Checked on every change

A change that fails one of these is refused. They aren't proved.

- An account's total matches its payments, and its credits match its rejected payments, so none is
  credited twice.
- A new payment is charged to its beneficiary, or is queried if there's none.
- No slip is charged to a person who has it already, unless that payment was rejected.
- Nobody is left to repay more than their payments that weren't rejected, beyond any excess that an older
  build left.
- Nothing that's saved withholds from a month under another minimum than the recorded one, or lapses
  a month that a list holds, apart from what had lapsed before a lowering.
- An account that's saved with an undecided overpayment has an open conflict.
- A conflict is only closed by doing what its outcome says, and only a supervisor's decision on its
  conflict rejects or assigns a payment.
- A counted list's `short` is `sent` − `returned` − `paid`, and it has an open conflict just while any
  of that is undecided.
- No cash entry is changed or removed, and only a supervisor recounts a bag, or accepts a late payment.
- Only the right kind of caller changed each table.

### Only tested

Reading requests and writing replies, who may call each route, the calendar, what a list shows, which
payments are queried and why, that the order of uploads doesn't matter (if no award has changed since
their lists were issued), that lowering an award late comes to the same as lowering it in time (if no
month has gone back on the lists), that a pay point learns nothing of a grant that isn't on its list,
and crashes, retries and uploads at the same time. Generated histories of two pay points, with
restarts that change the minimum, check the rules from outside. Others compare one list's cash with a
plain model, or an assigned payment with one that's uploaded for a twin at that moment. Finding which
of an older build's payments came after their report is only tested too. test/run.stet runs the built
program with a full pay point.

Accounts with a drawn past of payments, awards, rejections and decisions are stopped and put back, or
raised and taken back, and what has lapsed and what's owed are compared with before. Those pasts have no
late uploads or held months. Drawn copies of a slip, and one month's write-offs and rejections, are each
compared with a plain model.

An account whose award is lowered and put back is also compared with a twin whose award was left alone,
with drawn lowerings, decisions, rejections and late uploads. The two can differ after a late upload:

- If it comes after its list's months have lapsed, or after part of the award is back, some of what it
  overpays may count as having another cause, and if that's written off, more can be owed than
  the twin is. Only what has lapsed is compared.
- If a lowered month is held, its overpayment may be put down to that month. No more is owed.
