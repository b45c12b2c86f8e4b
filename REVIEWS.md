# Reviews

## 8 January 2027, of commit 3484097

Four bugs, all of which follow a lowered award. I found none in assigning payments or in cash.

### What I tried

All of it was over HTTP against the built program, with its clock shifted to move through months.

- About 1,000 random histories of lists, uploads, repeats, assignments, awards, decisions and bags,
  each ending in a kill and a restart. The totals always added up, and nothing was lost.
- About 25,000 random histories that end by lowering an award and putting it back, each beside a twin
  whose award was left alone. These found bugs 3 and 4.
- The same upload four times at once, and two assignments and a rejection at once. Each counted once.
- A stranger, another pay point and an officer on the routes. Odd text, dates and amounts, paging, and
  repeated `Idempotency-Key`s.
- 2,000 people, each with 10 pay points, 199 awards over ten years and 50 stand-ins. A list took about
  0.5 s, and an upload of 500 under 0.1 s.

I didn't try older builds' data, or damaged data files.

### Bugs, worst first

Each case starts afresh in March 2027, with one person who has R2,000 a month from March. Unless it
says otherwise, a payment is uploaded and its list is reported on at once.

**1. Back pay that was handed over is offered again, after a stop is put back.**

- Input: March's list is issued. She's then awarded R2,000 from September 2026, and
  `GET /lists/current` offers her R14,000, which the pay point pays. Before it uploads, she's awarded
  R0 from September. The R14,000 is uploaded, the list is reported on, and the overpayment is written
  off. She's awarded R2,000 from September again.
- Right answer: nothing is owed, by rule 9. The list was issued before the lowering, which took
  R14,000 off, so NOTES.md puts all of the overpayment down to it. That's what the program answers if
  the upload comes before the stop.
- What it did: R12,000 is owed, the next list offers it, and R12,000 stays written off.
- The same happens if the payment is uploaded mistyped before the stop, and assigned after it.
- It needs no second download either. Issue A's list, raise her to R3,000, and pay R1,000 from a new
  list at B. Award R0, upload A's R2,000, write off R3,000, and award R3,000. She's owed R1,000.

**2. Someone who was handed nothing is made to repay R2,000.**

- Input: R4,000 is uploaded for her from April's list, and is queried and rejected in April. She never
  collects. In August, with R4,000 lapsed, she's awarded R2,100 from March, and then R0 from March.
- Right answer: nothing is overpaid, since her only payment was rejected. That's what the program
  answers without the R2,100 award. NOTES.md says that freed money "doesn't pay what lapsed in a month
  that's back on the lists", but no owner would take that to mean a debt for money that she never had.
- What it did: it opened an `award_lowered` conflict for R2,000. After `recover` over two months and a
  new R2,000 award from September, September's list offered her R1,000.

**3. A paid month is offered again, if an older payment is rejected while the grant is stopped.**

- Input: R2,000 is uploaded from March's list. She's awarded R0 for March alone, and the R2,000 is
  written off. In April she collects R2,000. She's awarded R0 from April. March's payment is queried
  and rejected. She's awarded R2,000 from April again.
- Right answer: nothing is owed or written off, by rule 9. She's entitled to R2,000 in all, and has
  kept R2,000. That's what the program answers if April is never stopped.
- What it did: R2,000 is owed, the next list offers it, and R2,000 stays written off.

**4. Stopping a grant and putting it back revives what had lapsed, if it was once lowered before.**

- Input: R2,000 is uploaded from March's list. In March she's awarded R1,000 from March, and the
  payment is queried and rejected. In July R4,000 is owed and R1,000 has lapsed. She's awarded R0 from
  March, and at once R1,000 from March.
- Right answer: R4,000 is owed and R1,000 has lapsed, as before. Rule 9 says that lowering an award
  and putting it back never makes owed what had lapsed.
- What it did: R5,000 is owed, the next list offers it, and nothing has lapsed.
- It needs no rejection. Let her award be through April, pay R2,000 from April's list, and lower March
  alone to R1,000. In August R1,000 has lapsed. Award March R0 and then R1,000, and she's owed R1,000.

### For the owner to decide

README.md, NOTES.md or a ticket names or allows most of these. I saw each happen, and each could hurt.

**She's asked to repay, or loses, what was hers.**

1. A mistyped payment holds no month. If March's list is reported on in July, her March lapses at the
   report (or when its cash settles), and assigning the payment a moment later opens `more_than_due`
   for R2,000. A supervisor may have no time in which to "assign it before its month lapses".
2. Nor is a month held for someone who was awarded after the list was issued. If the pay point pays her
   March anyway and uploads in July, it's an overpayment, though the list is still unreported.
3. The minimum doesn't limit what cancels an overpayment. With an award for March alone, she collects
   it from two April lists, and recovery is spread over ten months. An award of R2,000 from April then
   cancels it all at once, and she's owed nothing in April.
4. One list issued with the clock a year fast lapsed R18,000 for good. With the clock put right, her
   next list offered nothing.

**More is paid than was awarded, or than a supervisor meant.**

5. Rule 9 depends on when uploads come. In each of these she has been handed all that she's finally
   awarded, and is owed R2,000 more.
   - A's April list is issued, March is stopped, and B's April list is issued. Each pays R2,000, the
     excess is written off, and March is put back. If B uploads before A, nothing is owed.
   - April's list is issued, March is stopped, and then April is. R2,000 is uploaded and written off,
     and April is put back. If it's uploaded before April's stop, nothing is owed.
   - A's March list is out, and B's April list pays R2,000. The grant is stopped from March, written
     off, and put back from April. A's R2,000 is uploaded and written off, and March is put back.
6. A stop can undo a recovery. She collects March, it's lowered to R1,000, and R1,000 is to be
   recovered. It's stopped, the new R1,000 is written off, and it's put back to R1,000. The recovery
   is gone, and the write-off stands.
7. A later list's write-off survives a rejection. She collects March at B, and February's back pay at
   B in July. A then uploads another R2,000 from its March list, which is written off and then
   rejected. She's owed R2,000, though she has had both months.
8. Two real payments count once if a device reuses a receipt for the same person, collector, day and
   amount, even on a new list. That list's report does get 409 `payments_missing`.

**Staff are misled or stuck.**

9. If the right upload comes first and a mistyped copy second, with the same receipt, the copy's only
   reason is `unknown_beneficiary`. Nothing says `receipt_reused`, and assigning it counts the cash
   twice and opens a `double_collection` against her.
10. In the ticket's case 4, if the first list is reported on before the assignment, the conflict says
    `more_than_due` and not `double_collection`.
11. A list with 200 sent bags can't be given a returned one, so its people's months are held for good.
12. Any pay point can charge a payment to anyone whose id it has. It's queried, but until it's rejected
    her own pay point's list offers her that much less.
