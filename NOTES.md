# Notes

README.md explains the words that are used here, and says how each numbered rule is checked.

## Rules that must always hold

1. A payment that is uploaded twice counts once. One slip is charged to a person once, however her id
   was typed.
2. Two real payments are both kept, however alike they are, and whatever is wrong with them.
3. Recovery never cuts a month's grant below the protected minimum that applied when it began.
4. A month never lapses while a pay point that might have paid it has yet to report. If that list was
   sent cash before its report, the month doesn't lapse until the list is first settled.
5. Every cent that was handed over is accounted for: it pays the oldest month that it could have
   paid, or it's an overpayment.
6. An overpayment is never taken from a later month unless a supervisor says so. Nobody is asked to
   repay more than was overpaid, or more than she was handed: what's undecided and what's to recover
   never come to more than her payments that weren't rejected.
7. Back pay is exactly what the changed award adds, less what lapses again. It's owed or cancels an
   overpayment, and there's always time to collect it.
8. Querying a payment changes no amount, and no payment is credited twice.
9. Taking back a raise, or putting back a lowering, never makes owed what had lapsed. Nor does putting
   back a lowering make owed money that the beneficiary was handed and has kept.
10. On a counted list, every cent sent is paid, returned, or in a difference that's waiting or was
    decided by a supervisor. No bag or payment counts twice.
11. Once it has reported, a pay point can't lessen its own shortage.
12. Cash entries and their decisions change no beneficiary's amounts, except that held months lapse
    when their list settles.
13. Only a supervisor assigns a payment, and only one that's charged to nobody. It's then charged to
    one person, for just its amount.

## Other rules

**Awards**
- Months and days are South Africa's. A grant is for whole months, and is due from the 1st.
- Awards are never edited. A later one replaces earlier ones for the months that it covers, so one
  with no end replaces all that follow. An award of 0 stops or suspends a grant.

**Lowering an award**
- A lowering first takes back the raises that it covers, from the latest back. Each leaves lapsed, in
  every month, what had lapsed before it. Back pay and a lowering that's put back count as raises.
  The months keep the new dates that the raise gave them.
- Apart from that, it takes first from what the month is owed, then from what lapsed. The money that it
  frees pays the other months on its lists, even later ones that are held or have lapsed since, and
  the rest is an overpayment. It doesn't pay what lapsed in a month that's back on the lists, except
  for a rejected payment's credit.
- An overpayment is cancelled against such a credit, even one that has lapsed or is held, where rule 6
  needs it. The same goes where a lowering would leave more to repay of one month's lists than they
  handed over. That comes before leaving a raise's months lapsed, and makes nothing owed.
- A lowering caused what a pay point overpays afterward only if the list was issued before it. That's
  up to what was taken off the months, and not off what had lapsed. It includes months that were held,
  and what was awarded while the list was out. What a newer list overpays has another cause. So may
  part of an older list's, if it's uploaded after its months lapsed, or after part of the award is back.
- If something else has since cancelled part of an overpayment, it's the lowering's part that is left.

**Raising an award**
- A raise undoes a month's lowerings from the latest back. So what had lapsed lapses again with the part
  of the award that it was taken from, and money that a later lowering passed to another month is owed
  before an earlier lowering's write-off is cancelled.
- For each, it first makes good what the month had been paid before it was lowered. That cancels the
  overpayment which the lowering caused: what's undecided, then what's to recover, then what was
  written off. What was recovered, or paid another month, is owed. A write-off with any other cause
  stands, and pays no back pay.
- Next, a raise lapses again what lowering that month took off the lapsed total. It's shown in that
  month, even if it was another's that the freed money paid. Only the rest is owed, so a month that
  was stopped before it lapsed, or before it began, is owed in full.
- A month doesn't lapse again while she's asked to repay money that could have paid it. What an older
  month's lowering left undecided or to recover pays the later month first. If the older month is put
  back too, that amount lapses then. Money that was already overpaid while the month stood lapsed
  couldn't have paid it.
- An instalment that a lowered month gave back isn't withheld from it again when it's put back. It's
  owed, and is recovered from later months, unless it was recovering a payment that has been rejected.

**Lists and payments**
- A list has those who were owed something when it was issued, and stays a list of that month however
  long the pay point is offline. Fetched again, it shows the amounts and stand-ins as they are now.
- Two uploads are one payment if the pay point, receipt, beneficiary, collector, day and amount all
  match. So a pay point has to give each payment its own receipt, even on a new list.
- An assigned payment is matched by the `beneficiary` that was typed and by her id, even once it's
  rejected. If an upload matches several, it gets the id of the one that was typed that way, or else of
  the oldest.
- A payment counts toward the report of just the list that it first came with.
- An upload with a field that can't be read gets 400, and none of its payments are saved.
- A payment shows the months that it settled when it arrived or was assigned. If a later list had
  already paid its month, that's the later month which it freed the money for. The statement has the
  current picture.
- Whether a stand-in was allowed goes by the day of the payment, and not by the list. Ending one in
  the past queries what they collected after that day. Changing a beneficiary's ID number queries
  nothing.

**Cash**
- A bag is known by its list, its kind and its exact name, so one name can be both sent and returned.
- A recount is one more entry, unless it's for the bag's current amount. An officer's recount gets
  403, whatever its amount.
- A list's `paid` totals the payments that first came with it, unless they're rejected. One that's
  uploaded after the report counts from when it's first accepted or assigned, even if it's queried
  again. For one to an unknown beneficiary that a build without cash saved, the clock says whether it
  was late.
- A change in a list's difference away from zero is undecided. One toward zero cancels what's
  undecided, then what's charged, then what's written off or accepted. Anything past zero is a new
  conflict the other way.

**Lapsing**
- What has lapsed is never owed again.
- Back pay or a rejected payment gives its month, and the unpaid months after it, three more months from
  then. A raise that only cancels its own lowering's overpayment, or lapses again, gives none.
- A month that's past its date is held by each list that was issued by that date with the beneficiary
  on it. A statement's `awaiting` names each pay point once.
- A list that has been settled never holds again. Sent bags that come to R0 at the report start no
  hold, and a recount after the report neither starts nor ends one.
- If a pay point never reports, the months that it might have paid are held for good. Nobody can
  overrule that, but a supervisor can issue a new token to report from paper records.
- A payment that arrives after its list's report can't pay a month that lapsed in between. It's an
  overpayment.

**Conflicts**
- A queried payment counts while it waits for a supervisor, so that it isn't paid again. A supervisor
  can query even a payment that was accepted.
- A beneficiary has one open overpayment conflict at a time, and a list has one open cash conflict.
  Each is for all that's undecided. It can't be decided while any of that person's or that list's
  payments is queried, but it closes as `cleared` once nothing is left.
- Back pay or a rejected payment first cancels any overpayment from lists of that month or later
  that hasn't yet been recovered or written off, and what's undecided goes first.
- A rejection goes on to cancel a write-off, as if it had come first, so that the month isn't paid
  twice. That's for what was written off of the lists of its month and the three after it, even if
  another payment caused that. A later list's write-off stands, and so does whatever was written off
  before the payment was charged to her. Of one month's write-offs, the oldest is cancelled first.
- A payment to an unknown beneficiary holds no month while it waits. Assigning it opens no query,
  whoever collected it.
- An assignment can't be changed, but the payment can be queried and rejected like any other. The
  conflict that assigned it keeps the `beneficiary` that was typed.
- `assign` on any other open conflict gets `wrong_action`, even where another decision would get
  `payments_undecided`.

**Recovery**
- Months are paid by the oldest lists' money, so an overpayment counts as from the latest list that
  can spare it. No later upload makes it pay a month. The oldest lists' are recovered first.
- Recovery starts the month after the decision, and takes longer than asked if the minimum cuts an
  instalment short. It waits while there's no award, or the grant is at or under the minimum. A new
  decision spreads all that's left afresh.

**Sizes**
- A pay point has up to 2,000 beneficiaries, and an upload up to 500 payments.
- A list has up to 200 cash entries. It then takes no more, not even a recount or a returned bag, so a
  charge on it can't be repaid. A bag holds R100,000,000 at most.
- A beneficiary has up to 10 pay points, 50 stand-ins and 200 awards. A stand-in can't be ended from a
  day that would query some 200,000 payments.
- An award goes back ten years at most, and a recovery is spread over 120 months at most. An award
  or a payment is R1,000,000 at most, so a list offers a person no more. The rest stays owed.
