# Offline grant collections

This is an HTTP service for a South African grant program whose rural pay points may work all day
without a connection. It keeps track of what each beneficiary is owed, what she has collected, and the
cash that each pay point was sent.

Officers enter the beneficiaries, their awards and the stand-ins who may collect for them. Each pay
point downloads a list of amounts due, pays people from it, uploads those payments, and reports that
it has finished with the list. The service gives each payment to the oldest months that are owed. If
something looks wrong, such as a grant that was collected at two pay points, a supervisor decides what
to do.

## Running it

Build the service and start it, from this folder:

```sh
stet build
OFFICER_TOKENS=olga:olga-token-0123456789 SUPERVISOR_TOKENS=sipho:sipho-token-0123456789 tmp/main
```

Then run this in another terminal, with bash, curl and python3. It adds a pay point, enters a pensioner
with R2,315 a month, and pays her month from a list. The service counts money in cents.

```sh
send() {
  curl -sS "127.0.0.1:8080$2" -H "Authorization: Bearer $1" -H "Content-Type: application/json" \
    ${3:+"-d$3"}
  echo
}
field() { python3 -c "import json, sys; print(json.load(sys.stdin)['$1'])"; }
staff=sipho-token-0123456789
today=$(TZ=SAST-2 date +%F)

qunu=$(send $staff /pay-points '{"name": "Qunu"}')
device=$(echo "$qunu" | field token)
nomsa=$(send $staff /beneficiaries '{"name": "Nomsa Dlamini", "id_number": "5001010000001",
  "pay_points": ["'$(echo "$qunu" | field id)'"]}' | field id)
send $staff /beneficiaries/$nomsa/awards '{"from": "'${today%-*}'", "amount": 231500}'

list=$(send $device /lists '{}' | field id)
send $device /lists/$list/payments '{"payments": [{"receipt": "1", "beneficiary": "'$nomsa'",
  "collector": "5001010000001", "paid_on": "'$today'", "amount": 231500}]}'
send $device /lists/$list/report '{"payment_count": 1}'
send $staff /beneficiaries/$nomsa/statement
```

The last reply is her statement, which shows `"owed":0` and `"collected":231500`. An ID number can only
be entered once, so to run the example again, give her another.

The service takes its settings from environment variables.

| Setting | Meaning |
|-|-|
| `OFFICER_TOKENS`, `SUPERVISOR_TOKENS` | Required. `name:token` pairs with commas between them. Use long random tokens |
| `PROTECTED_MINIMUM` | The least that's left of a month's grant when an overpayment is recovered from it, in cents. The default is 50000. A change applies from next month |
| `HOST`, `PORT`, `HOSTS` | Where it listens, 127.0.0.1:8080 by default, and the names that it answers to |
| `DATA` | The folder for its data, `data` by default. All of the data is also kept in memory |

## The words that it uses

- An **award** gives a beneficiary a monthly amount, from one month on or for a range of months. A new
  award can **raise** or **lower** months, and one of R0 **stops** them. What it adds to past months is
  **back pay**.
- Awards are corrected by entering new ones. To **put back** a lowered award is to award the higher
  amount again, and to **take back** a raise is to award the lower amount again.
- A list is **out** from when a pay point downloads it until the pay point **reports** on it. A **slip**
  is what the pay point uploads for one payment, which is then **charged** to that person's account.
- A month can be collected in that month and the three after it. What's left of it then **lapses**, and is
  no longer owed. Back pay puts an old month **back on the lists**, for what it adds.
- A month is **held** if its time is up, but a list that might have paid it is still out, or that list's
  cash isn't settled. New lists don't offer it, and it doesn't lapse yet.
- A **conflict** is something that waits for a supervisor's decision.
- An **overpayment** is money that was handed over and pays no month. It's **undecided** until a
  supervisor **writes it off**, so that she keeps it, or decides to **recover** it. Recovery withholds
  **instalments** from later months, and always leaves her the **protected minimum**.
- A doubtful payment is **queried**, and a supervisor accepts or **rejects** it. A rejected payment stays
  in her account, and its list's month gets a **credit** of the same amount, which makes up for it. A
  credit can lapse like the rest of that month.
- If a slip names nobody who is known, a supervisor can **assign** the payment to the right person.

## Looking after it

**Back up the data regularly,** such as every night, and before every upgrade. A pay point doesn't send a
payment again once it has been acknowledged, so the data folder may be the only record of it. Stop the
service with Ctrl-C or SIGTERM, wait for it to exit, and archive the whole folder:

```sh
tar -czf ~/grants-$(date +%F).tar.gz data
```

Then start the service again. Keep the archive on another machine, and keep it private, since it has
people's names and ID numbers. To restore it, stop the service, move `data` aside, unpack the archive
with `tar -xzf`, and start the service. Whatever was entered or uploaded after the backup is lost.
The service doesn't know about these archives, so its log still says at each start that there's no backup.

**Keep the machine's clock right, because the service believes it.** If it's months fast, a list
that's issued then lapses its people's months up to that date, and so does any other change to their
accounts. Those months stay lapsed when the clock is put right.

**Replace a lost or stolen pay point's token at once,** by `POST /pay-points/:id/token`. Uploads have
no limit, so until you do, whoever has it can charge made-up payments to anyone, and fill the server's
memory with them.

## Routes

In requests and replies, amounts are in cents, months are written `2027-03`, and days `2027-03-01`.
A field marked `?` may be left out. A refusal looks like `{"error": "code", "message": "…"}`.
A long list comes in pages of `items`: pass its `next` as `?from=`, and up to 200 as `?limit=`.
A staff member who may have to send a write again should give it an `Idempotency-Key` header.

| Officers and supervisors | Body or result |
|-|-|
| `POST /beneficiaries`, `PUT /beneficiaries/:id` | `name`, `id_number`, `pay_points` |
| `GET /beneficiaries`, `GET /beneficiaries/:id` | Search with `?id_number=` |
| `POST /beneficiaries/:id/awards` | `from`, `through?`, `amount`. Returns the `back_pay`, which leaves out what lapses again |
| `POST /beneficiaries/:id/stand-ins` | `name`, `id_number`, `from`, `through?` |
| `POST /beneficiaries/:id/stand-ins/:stand_in_id/end` | `through`, their last day |
| `GET /beneficiaries/:id/statement` | Each month's amounts, the awards, and any overpayment |
| `GET /beneficiaries/:id/payments` | Each payment, and the months that it paid |
| `GET /pay-points` | Each one, with what it's `charged`, and its `unreported_list` if it has one |
| `POST /lists/:id/cash` | `kind` (`sent` or `returned`), `bag`, `amount`, and for supervisors `recount?`. Returns the list, with 201, or with 200 if the bag already has that amount. Another amount gets 409 unless it's a recount |
| `GET /lists/:id` | `id`, `pay_point`, `month`, `status`, `offered` (its total when it was issued), `sent`, `returned`, `paid`, `short`, `undecided`, `charged`, `written_off` and `accepted`. `cash` has each entry's `kind`, `bag`, `amount`, `recount`, `entered_by` and `entered_at` |
| `GET /lists` | The same without `cash`, oldest first. Filter with `?pay_point=`, `?status=` or both |
| `GET /lists/:id/payments` | The payments that first came with it |

| Pay points | Body or result |
|-|-|
| `POST /lists` | Returns a new list, or 409 until the last one is reported on |
| `GET /lists/current` | The unreported list again, as after a lost download |
| `POST /lists/:id/payments` | `payments`, each with `receipt`, `beneficiary`, `collector` (an ID number), `paid_on` and `amount`. Each comes back `recorded` or `duplicate` |
| `POST /lists/:id/report` | `payment_count`. It gets 409 if fewer have arrived |

| Supervisors | Body or result |
|-|-|
| `POST /pay-points` | `name`. Returns the pay point's `token`, once |
| `POST /pay-points/:id/token` | Returns a new token, and ends the old one |
| `GET /conflicts`, `GET /conflicts/:id` | The open ones, oldest first, or `?status=closed` |
| `POST /conflicts/:id/decision` | One of the decisions below |
| `POST /payments/:id/query` | `{}`. Returns the payment's conflict, with the reason `disputed`, or 409 if it's already rejected |

| A conflict about | Its `reasons` | Decisions |
|-|-|-|
| An overpayment | `double_collection`, `more_than_due`, `award_lowered` | `{"action": "recover", "amount": 231500, "months": 6}` or `{"action": "write_off", "amount": 231500}`, with the conflict's whole amount |
| One `payment` | `collector_not_allowed`, `not_on_list`, `after_report`, `receipt_reused`, `impossible_date`, `disputed` | `{"action": "accept"}`, or `{"action": "reject"}`, which makes it owed again unless it was an overpayment |
| A `payment` that's charged to nobody | `unknown_beneficiary` | `{"action": "assign", "beneficiary": "<id>"}`, or `{"action": "reject"}`. An id that nobody has gets 400 `unknown_beneficiary`, and a copy of one of their payments gets 409 `duplicate_payment` |
| A `list`'s shortage | `cash_short` | `{"action": "charge", "amount": 50000}` or `{"action": "write_off", "amount": 50000}`, with the conflict's whole amount |
| A `list`'s surplus | `cash_over` | `{"action": "accept", "amount": 50000}`, with the conflict's whole amount |

Assigning a payment makes it that person's, and accepts it. It pays their months as an upload with its
list would at that moment, so **assign it before its month lapses,** or it may be an overpayment. If the
pay point then uploads the same slip with their id, that's a `duplicate`. If they have that slip
already, and it wasn't rejected, the assignment is refused, so reject the copy.

A list is `unreported`, and then `uncounted` until it has a returned bag, even of 0. From then on its
`short` is `sent` − `returned` − `paid`, and it's `unbalanced` while any of that is undecided, or else
`settled`. A pay point repays a charge by returning another bag.

**Record a returned bag for every list that was sent cash.** A shortage may be a lost payment, so if
the cash was recorded before the report, none of the list's people's months lapse until it's first
`settled`. Their statements show its pay point in `awaiting`.

## Wrong answers that are still known

Check her statement after any of these. Each example begins in March, with one person who has R2,000 a
month from then, at pay points A and B.

### She may be paid twice

- One extra payment is written off, and another is then overpaid. If both are rejected, the older one
  first, the newer one's amount is owed and the write-off stands. **Reject the newer one first.** This
  also applies when the two payments are from different months.
- A rejected upload can keep a write-off from being cancelled when an award is put back. In April, with
  B's list out, she collects R4,000 at A. She's awarded R1,000 from February, and R1,000 is written off.
  B uploads R4,000, which is rejected. She's awarded R2,000 from April. R1,000 is then owed, though
  nothing would be without B's upload.
- So can an older payment that's rejected while her grant is stopped. She collects March, March alone is
  stopped, and the R2,000 is written off. She collects April, and is stopped from April. March's payment
  is rejected, and April is put back. April is then offered again.
- A rejection doesn't cancel a write-off that counts as from a list more than three months later. Her
  award is for March alone, and she collects it at B while A's March list is out. In July she's awarded
  February, and collects that at B. A uploads another R2,000, which is written off and then rejected.
  That R2,000 is then owed.
- If a list is uploaded after a lowering and its overpayment is written off, putting the award back may
  offer the month again. That happens if a newer list paid too. In April A's list is issued, March is
  stopped, and B's list is issued. A and then B upload R2,000, the excess is written off, and March is put
  back. R2,000 is then owed. It can also happen if the award was lowered or put back in parts.
- A raise puts held months back on the lists, even once it's taken back. In July, with A's March list
  still out, she's awarded R2,001 and then R2,000. B's list offers the March that A may have paid.
- If she has had a payment rejected or an instalment withheld, don't correct a raise by stopping her
  grant first. That can leave a little less lapsed than before the raise, and as much more paid or owed.
  Rarely, so can a stop that's put back, if a list from before a lowering was uploaded after it.

### She may lose what's hers, or be asked for it

- A payment can't pay a month that has lapsed, so it becomes an overpayment. That happens if a mistyped
  March payment is assigned in July, after its list's report. It also happens if she wasn't on the March
  list that paid her, and it's uploaded in July, since a list only holds the months of those on it.
- A stranger collects her March. She collects April twice, and the extra is written off. Rejecting the
  stranger's payment then cancels that write-off, and gives her nothing.
- A written-off double collection can pay for a later raise. She's awarded R3,000, both lists are issued,
  and the award is corrected to R2,000. She collects R2,000 at each, and the extra is written off. If
  she's then raised to R3,000, she's owed nothing more.
- If a lowering's overpayment was written off, and her grant is later stopped and put back, that can
  cancel the write-off and leave her owed as much less. It happens where the stop moved money from one
  month to another, or used it to pay a rejected payment's credit.
- A mistyped raise can make what an old month is owed lapse. She's shown as collecting R1,000 of March,
  and the rest lapses. March is lowered to R1,000, and the payment is rejected, so March is owed R1,000.
  If March is raised to R2,000 and lowered again, it's owed nothing, and R1,000 has lapsed.
- After two of her payments are rejected, a stop that's partly put back can leave a little more lapsed,
  and as much more to repay, than one lowering to that amount would.
- The protected minimum doesn't limit what a new award cancels of an overpayment. Her award is for March
  alone, she collects it from both April lists, and the extra is to be recovered over ten months. An award
  of R2,000 from April then cancels all of that at once, and she gets nothing in April.
- Any pay point that has her id can charge a payment to her. It's queried, but her own pay point's list
  offers her that much less until it's rejected.

### A decision or a record may be lost

- A stop that's put back can cancel a recovery. She collects March, it's lowered to R1,000, and the excess
  is to be recovered. March is stopped, the other R1,000 is written off, and it's put back to R1,000.
  Nothing is then left to recover, and the write-off stands.
- A mistyped raise can undo a write-off. She collects March, it's lowered to R1,000, and the excess is
  written off. An award of R10,000 that's corrected to R1,000 sends that to a supervisor again.
- Two real payments count once if they have the same pay point, receipt, person, collector, day and amount.
- If a mistyped payment is a double collection, and it's assigned after its list's report, its conflict
  has the reason `more_than_due` in place of `double_collection`.
- A list with 200 sent bags can't be given a returned one, so it holds its people's months for good.
- If the service is killed, and one of its data files is then cut short, it starts without the payments
  that were cut. Only a backup has them.

## Data from older builds

This build opens the data of every older one, and shows the same amounts. **Take a backup before you
upgrade,** because no older build can read the data afterward.

What an older build got wrong stays wrong. If it charged one slip to someone twice, reject one of the
two payments. If it asked someone to repay more than she was handed, enter her award again, which
cancels the excess.

Some older builds didn't record all that today's rules need. These are the limits, from the oldest build
to the newest. Data that has one of them has the later ones too.

- **The protected minimum wasn't recorded.** Keep `PROTECTED_MINIMUM` as it was for the first start, since
  that value is used for all the past months that weren't saved. A rejection may also cancel an older
  write-off, and leave its own payment to be recovered. That happens if March's double collection was
  written off and April's was to be recovered, and April's is then rejected.
- **Supervisors couldn't query payments, and lowerings weren't recorded.** Putting back such a lowering
  doesn't undo it, so what had lapsed or was written off is then owed again.
- **Cash wasn't recorded.** Those lists have a null `offered`, and stay `uncounted` until they're given a
  returned bag. Record what such a list was sent first, or all that it paid shows as a surplus.
- **Payments couldn't be assigned.** The payments to unknown beneficiaries that were left open can be
  assigned now.
- **Raises weren't recorded, and write-offs weren't numbered.** In these cases the answer may still be
  that build's:
  - Taking back its raise leaves lapsed what had lapsed only if the raise was entered this month or in
    the three before, and only for what went beyond any older award. Otherwise what she collected may pay
    what had lapsed, and be offered again.
  - If it lowered a month twice after the three months to collect it, putting back the second lowering
    may undo the first, and make owed what had lapsed. Putting back any lowering of its own may cancel
    an earlier one's write-off, in place of what she was owed.
  - If it made a write-off after a payment's upload, rejecting that payment may cancel its earlier
    write-offs too.
  - If it took an upload of back pay after a stop, and that's written off, the back pay is owed again
    when the grant is put back.

## What's proved, and what's tested

### Proved

`stet prove --thorough` shows that these hold for every input, in every call that returns. It assumes
that Stet's store keeps rows as its authors say. A rule that says "no route" is proved of the whole
service. The others are proved of the code that does that job, and it's only tested that a route gives
that code what was asked for and saves its answer. Telling who is calling is only tested too. The
numbers are those of the rules in NOTES.md.

- **Payments (1, 2).** Recording a payment never refuses it, leaves that very payment stored, and adds
  just its amount to the beneficiary's account, if there's such a person. If it was there already, as it
  was typed or as an assignment corrected it, nothing changes. No route removes a payment or alters
  what was uploaded. It can only be accepted, rejected or assigned.
- **The minimum (3).** Each month gets the minimum that's recorded for its start, and keeps it.
  Instalments never cut the month's grant below that, even if its award is lowered afterward. No route
  changes the minimum, and no restart changes it for a month that has begun by the machine's clock.
  That a start records `PROTECTED_MINIMUM` is only tested. The minimum limits only instalments: all of
  a new award, even this month's, may go to cancel an overpayment.
- **Lapsing (4).** A month doesn't lapse before its date, or while that person is on a list that
  might have paid it. No route takes a person off a list before it's reported on, or before it's
  settled if it was sent cash before its report. No route redates a list or undoes a report. Who goes
  on a list, and that they do come off it, are only tested.
- **Every cent (5).** In every account, the money collected equals what paid a month plus what was
  overpaid, so no more is recovered than was overpaid. That money includes rejected payments. As a
  payment arrives, it goes to the oldest months that can be collected, and none of it is an overpayment
  while a month on its list is still owed. Where its money goes when an award is lowered afterward is
  only tested.
- **Repaying (6).** After any award or rejection, what's undecided and what's to recover come to no more
  than each month's lists paid her, less what was rejected of that.
- **Later months (6).** A month is paid only by money from lists of that month or later, and never by
  money that still counts as overpaid, decided or not. A payment reaches a later month only if a later
  list had paid its own month or an older one. It's charged to its list's month, and credited to that
  month if it's rejected.
- **Decisions (6).** No route writes off an overpayment, adds to a recovery or changes its instalment,
  unless a supervisor closes that person's conflict with that outcome, for all that was undecided. The
  outcome and the number of months are the ones asked for.
- **Write-offs.** A write-off changes nothing that's owed or being recovered. No route undoes one,
  except for up to what a supervisor credits to that account, or with a new award, for up to what's put
  down to lowered awards.
- **Rejections.** Crediting a rejected payment adds just that amount to what's owed, or takes it off
  what's to repay or was written off. It leaves alone the write-offs that are recorded as coming before
  the payment. Its month is owed more only once nothing is left of the later ones of that month's lists,
  or the next three months'. Keeping that record is only tested.
- **Back pay (7).** Each month is entitled to the last award entered that covers it. Back pay is
  exactly what a new award adds to earlier months, less what lapses again. All of it is owed, unless
  it cancels an overpayment, and a month that's owed more can be collected for three more months.
  After an award or a rejection, no month is left to collect while money from its own or a later list
  is undecided or still to be recovered. Which months an award covers is only tested.
- **Queries (8).** A supervisor's query changes nothing but the conflicts, and is refused just when
  the payment is unknown or rejected.
- **Putting an award back (9).** All that an award takes off the lapsed total is kept to lapse again. A
  raise makes owed none of what's recorded as having lapsed from the part that it puts back. Each step of
  a lowering leaves lapsed what it's told to, so far as the month has room. Keeping those records, and
  so the rule as a whole, is only tested, and **it has known exceptions** (above).
- **Bags (10).** A new bag adds just its amount to the list's `sent` or `returned`, a recount adds just
  the change, and a repeat changes nothing. A new bag or a recount is taken just while the list has
  fewer than 200 entries.
- **Differences (10).** Every cent of a list's `short` is undecided, charged, written off or accepted,
  and none of those is negative. A change away from zero is undecided, and one toward zero cancels
  what's undecided, then what's charged, then the rest. No route adds to what's charged, written off or
  accepted, unless a supervisor closes that list's conflict with that outcome, for all that was
  undecided. The outcome is the one asked for. What counts toward `paid`, and that nothing else takes
  a charge away, are only tested.
- **After the report (11).** No route lets a pay point change the bags or the `short` of a list that it
  has reported on. Each payment that then comes with that list is marked as awaiting acceptance. That
  the mark keeps it out of `paid` is only tested.
- **Cash and accounts (12).** Saving a list with its bags, or deciding its difference, changes no saved
  account or payment. That a statement then changes only by held months lapsing is only tested.
- **Assignments (1, 13).** No route assigns a payment unless a supervisor calls it and the payment is
  marked as charged to nobody. That the mark is right is checked on every change. Assigning saves it as
  that person's and as accepted, adds just its amount to their account, as a payment from its list's
  month, and changes no other account. It's refused, and changes nothing, just if nobody has that id or
  an unrejected payment of theirs is found with that slip. Finding those, refusing it on other conflicts,
  and that it opens no query, are only tested.
- **Upgrading** an older account never panics, and changes none of its months' amounts or its totals.
  That it keeps what a later correction has to undo is only tested.

### Checked on every change

A change that fails one of these is refused. They aren't proved.

- An account's total matches its payments, and its credits match its rejected payments, so none is
  credited twice.
- A new payment is charged to its beneficiary, or is queried if there's none.
- No slip is charged to a person who has it already, unless that payment was rejected.
- Nobody is left to repay more than their payments that weren't rejected, beyond any excess that an older
  build left.
- Nothing that's saved withholds from a month under another minimum than the recorded one, or lapses
  a month that a list holds, apart from what had lapsed before a lowering.
- An account that's saved with an undecided overpayment has an open conflict.
- A conflict is only closed by doing what its outcome says, and only a supervisor's decision on its
  conflict rejects or assigns a payment.
- A counted list's `short` is `sent` − `returned` − `paid`, and it has an open conflict just while any
  of that is undecided.
- No cash entry is changed or removed, and only a supervisor recounts a bag, or accepts a late payment.
- Only the right kind of caller changed each table.

### Only tested

`stet test --thorough --scripts` runs the tests. They're all that checks these:

- Requests are read and replies are written correctly, and each route refuses the wrong callers.
- Months begin at midnight in South Africa, and a list shows the right people and amounts.
- The right payments are queried, for the right reasons.
- The order of uploads doesn't matter, if no award has changed since their lists were issued.
- Lowering an award late comes to the same as lowering it in time, if no month has gone back on the lists.
- A pay point learns nothing of a grant that isn't on its list.
- Nothing is lost or counted twice in crashes, retries, or uploads at the same time.
- The service finds which of an older build's payments came after their list's report.
- The built program handles a full pay point, in test/run.stet.

Many tests use generated histories. Some run two pay points, with restarts that change the minimum, and
check the rules from outside. Others compare a plain model with one list's cash, with copies of a slip,
or with one month's write-offs and rejections. Another compares an assigned payment with one that's
uploaded for a second person at that moment.

Accounts with a generated past are also stopped and put back, or raised and taken back, and what has
lapsed and what's owed are compared with before. Those pasts have no held months, and no list in them is
uploaded after a change of award.

Lastly, an account whose award is lowered and put back is compared with a twin whose award was left
alone. Here a list from before the lowering may be uploaded after it, and the two can then differ:

- If the upload comes after its list's months have lapsed, or after part of the award is back, some of
  what it overpays may not count as the lowering's doing. If that's written off, more can be owed than
  the twin is, so only what has lapsed is compared.
- If a lowered month is held, the overpayment may be put down to that month. The test then only expects
  that no more is owed.
