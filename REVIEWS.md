# Reviews

## 8 January 2027, of commit 3484097

Four bugs, all of which follow a lowered award. I found none in assigning payments or in cash.

### What I tried

All of it was over HTTP against the built program, with its clock shifted to move through months.

- About 1,000 random histories of lists, uploads, repeats, assignments, awards, decisions and bags,
  each ending in a kill and a restart. The totals always added up, and nothing was lost.
- About 25,000 random histories that end by lowering an award and putting it back, each beside a twin
  whose award was left alone. These found bugs 3 and 4.
- The same upload four times at once, and two assignments and a rejection at once. Each counted once.
- A stranger, another pay point and an officer on the routes. Odd text, dates and amounts, paging, and
  repeated `Idempotency-Key`s.
- 2,000 people, each with 10 pay points, 199 awards over ten years and 50 stand-ins. A list took about
  0.5 s, and an upload of 500 under 0.1 s.

I didn't try older builds' data, or damaged data files.

### Bugs, worst first

Each case starts afresh in March 2027, with one person who has R2,000 a month from March. Unless it
says otherwise, a payment is uploaded and its list is reported on at once.

**1. Back pay that was handed over is offered again, after a stop is put back.**

- Input: March's list is issued. She's then awarded R2,000 from September 2026, and
  `GET /lists/current` offers her R14,000, which the pay point pays. Before it uploads, she's awarded
  R0 from September. The R14,000 is uploaded, the list is reported on, and the overpayment is written
  off. She's awarded R2,000 from September again.
- Right answer: nothing is owed, by rule 9. The list was issued before the lowering, which took
  R14,000 off, so NOTES.md puts all of the overpayment down to it. That's what the program answers if
  the upload comes before the stop.
- What it did: R12,000 is owed, the next list offers it, and R12,000 stays written off.
- The same happens if the payment is uploaded mistyped before the stop, and assigned after it.
- It needs no second download either. Issue A's list, raise her to R3,000, and pay R1,000 from a new
  list at B. Award R0, upload A's R2,000, write off R3,000, and award R3,000. She's owed R1,000.

**2. Someone who was handed nothing is made to repay R2,000.**

- Input: R4,000 is uploaded for her from April's list, and is queried and rejected in April. She never
  collects. In August, with R4,000 lapsed, she's awarded R2,100 from March, and then R0 from March.
- Right answer: nothing is overpaid, since her only payment was rejected. That's what the program
  answers without the R2,100 award. NOTES.md says that freed money "doesn't pay what lapsed in a month
  that's back on the lists", but no owner would take that to mean a debt for money that she never had.
- What it did: it opened an `award_lowered` conflict for R2,000. After `recover` over two months and a
  new R2,000 award from September, September's list offered her R1,000.

**3. A paid month is offered again, if an older payment is rejected while the grant is stopped.**

- Input: R2,000 is uploaded from March's list. She's awarded R0 for March alone, and the R2,000 is
  written off. In April she collects R2,000. She's awarded R0 from April. March's payment is queried
  and rejected. She's awarded R2,000 from April again.
- Right answer: nothing is owed or written off, by rule 9. She's entitled to R2,000 in all, and has
  kept R2,000. That's what the program answers if April is never stopped.
- What it did: R2,000 is owed, the next list offers it, and R2,000 stays written off.

**4. Stopping a grant and putting it back revives what had lapsed, if it was once lowered before.**

- Input: R2,000 is uploaded from March's list. In March she's awarded R1,000 from March, and the
  payment is queried and rejected. In July R4,000 is owed and R1,000 has lapsed. She's awarded R0 from
  March, and at once R1,000 from March.
- Right answer: R4,000 is owed and R1,000 has lapsed, as before. Rule 9 says that lowering an award
  and putting it back never makes owed what had lapsed.
- What it did: R5,000 is owed, the next list offers it, and nothing has lapsed.
- It needs no rejection. Let her award be through April, pay R2,000 from April's list, and lower March
  alone to R1,000. In August R1,000 has lapsed. Award March R0 and then R1,000, and she's owed R1,000.

### For the owner to decide

README.md, NOTES.md or a ticket names or allows most of these. I saw each happen, and each could hurt.

**She's asked to repay, or loses, what was hers.**

1. A mistyped payment holds no month. If March's list is reported on in July, her March lapses at the
   report (or when its cash settles), and assigning the payment a moment later opens `more_than_due`
   for R2,000. A supervisor may have no time in which to "assign it before its month lapses".
2. Nor is a month held for someone who was awarded after the list was issued. If the pay point pays her
   March anyway and uploads in July, it's an overpayment, though the list is still unreported.
3. The minimum doesn't limit what cancels an overpayment. With an award for March alone, she collects
   it from two April lists, and recovery is spread over ten months. An award of R2,000 from April then
   cancels it all at once, and she's owed nothing in April.
4. One list issued with the clock a year fast lapsed R18,000 for good. With the clock put right, her
   next list offered nothing.

**More is paid than was awarded, or than a supervisor meant.**

5. Rule 9 depends on when uploads come. In each of these she has been handed all that she's finally
   awarded, and is owed R2,000 more.
   - A's April list is issued, March is stopped, and B's April list is issued. Each pays R2,000, the
     excess is written off, and March is put back. If B uploads before A, nothing is owed.
   - April's list is issued, March is stopped, and then April is. R2,000 is uploaded and written off,
     and April is put back. If it's uploaded before April's stop, nothing is owed.
   - A's March list is out, and B's April list pays R2,000. The grant is stopped from March, written
     off, and put back from April. A's R2,000 is uploaded and written off, and March is put back.
6. A stop can undo a recovery. She collects March, it's lowered to R1,000, and R1,000 is to be
   recovered. It's stopped, the new R1,000 is written off, and it's put back to R1,000. The recovery
   is gone, and the write-off stands.
7. A later list's write-off survives a rejection. She collects March at B, and February's back pay at
   B in July. A then uploads another R2,000 from its March list, which is written off and then
   rejected. She's owed R2,000, though she has had both months.
8. Two real payments count once if a device reuses a receipt for the same person, collector, day and
   amount, even on a new list. That list's report does get 409 `payments_missing`.

**Staff are misled or stuck.**

9. If the right upload comes first and a mistyped copy second, with the same receipt, the copy's only
   reason is `unknown_beneficiary`. Nothing says `receipt_reused`, and assigning it counts the cash
   twice and opens a `double_collection` against her.
10. In the ticket's case 4, if the first list is reported on before the assignment, the conflict says
    `more_than_due` and not `double_collection`.
11. A list with 200 sent bags can't be given a returned one, so its people's months are held for good.
12. Any pay point can charge a payment to anyone whose id it has. It's queried, but until it's rejected
    her own pay point's list offers her that much less.

## 8 January 2027, a second review, of commit 9c00606

Three more bugs, in places where the review above didn't look: a raise that's taken back, a rejection
after a write-off, and an upgrade. The code hasn't changed, so its four bugs still stand.

### What I tried

All of it was over HTTP against the built program, with its clock shifted to move through months.

- 2,000 random histories that begin on one of five older builds, are upgraded once or more, and then
  change the minimum. No upgrade changed what was shown, and the totals always added up. I found bug 3
  by hand. Going back to an older build either worked, or was refused with the data unharmed.
- 22,000 random histories, each checked for a debt of more than she was handed, or for a change after
  something that should make none: a raise or a lowering that's put back, an award for a far-off month,
  or a made-up payment that's rejected. These led to bugs 1 and 2.
- Each data file removed, emptied, cut short, zeroed and with a bit flipped. The journal replaced while
  in use, a data folder reached by a link, a second server on it, and a file that couldn't grow.
  Only gap 5 lost anything.
- 30 kills while four pay points uploaded for one person, with every upload then sent again. Each
  counted once, and none that was acknowledged was lost.
- 400 histories in which the clock also goes back, a list issued just before a month ends, a replaced
  token across a kill, and bad settings.
- 2,000 people with 200 awards after 30 years, 240 lists that all hold them, and 198 changes to one
  award with ten years of payments. No list took 2 s, and no restart 3 s.

### Bugs, worst first

Each case starts afresh in March 2027, with one person who has R2,000 a month from March, at pay points
A and B. Each list is reported on once its payment is uploaded.

**1. Correcting a mistyped raise pays out what had lapsed, or wipes out a recovery.**

- Input: she collects nothing until November, when R10,000 has lapsed and A's list offers her R8,000.
  An officer then awards her R4,000 from March by mistake. The pay point pays the R8,000 on its list,
  and uploads it. The officer corrects the award to R2,000 from March.
- Right answer: nothing is owed and R10,000 has lapsed, since by NOTES.md "what has lapsed is never
  owed again", and no list ever offered the raise. That's what the program answers without the
  mistake, or if it's corrected before the upload.
- What it did: R8,000 is owed, the next list offers it again, and only R2,000 has lapsed. No conflict
  opens, and both awards are an officer's.
- It needs no upload in between. In July, with March lapsed, she collects R8,000 at A and R2,000 at B,
  and a supervisor decides to recover the R2,000. An officer awards R4,000 from March, and at once
  R2,000. Nothing is left to recover, nothing has lapsed, and August's list offers her the whole grant.
- NOTES.md gives each step ("a lowered award takes first from what the month is owed, then from what
  lapsed"), and rule 9 covers only a lowering that's put back. But it's the same harm as rule 9's.

**2. Back pay that a stranger took isn't owed again when the payment is rejected.**

- Input: she collects March at both A and B, and the extra R2,000 is written off. She's awarded R3,000
  from March, so R1,000 is owed. Someone who isn't her stand-in collects that from A's next list. It's
  queried as `collector_not_allowed`, and rejected.
- Right answer: R1,000 is owed, and R2,000 stays written off, as before the stranger came. README.md
  says that rejecting a payment "makes it owed again unless it was an overpayment", and this one shows
  `overpaid` 0. NOTES.md says that a write-off with another cause than a lowering "pays no back pay".
- What it did: nothing is owed, the next list leaves her out, and the write-off fell to R1,000. So she
  bears the loss, and anyone's mistaken upload under her id costs her the same.
- NOTES.md does let a rejection cancel a write-off "even if another payment caused that", and README.md
  calls that proved. But NOTES.md means it to be "as if it had come first", and without this payment
  she's owed R1,000.

**3. After an upgrade from the first build, a rejected payment is still recovered from her.**

- Input: on the build of commit a5270be, which didn't record the minimum, she collects March at both A
  and B, and the extra R2,000 is written off. April is uploaded by both too, and that R2,000 is to be
  recovered over two months. The data is opened with this build. B's April payment is queried and
  rejected.
- Right answer: nothing is left to recover, and March's R2,000 stays written off. By rule 6 nothing is
  taken unless a supervisor says so, and the only recovery was of the payment that's now rejected.
  That's what the program answers if all of it is done on this build.
- What it did: the write-off is gone, R2,000 is still to be recovered, and May's list offers her R1,000.
  No conflict is open, and README.md's advice on upgrading doesn't warn of it.
- If B's April payment is still queried at the upgrade, rejecting it leaves an open `double_collection`
  of R2,000, and nothing written off. Either build alone leaves no conflict and the write-off standing.

### For the owner to decide

README.md or NOTES.md names or allows the first four. I saw each happen, and each could hurt.

1. A mistyped raise undoes a write-off. She collects March, it's lowered to R1,000, and R1,000 is
   written off. An award of R10,000, corrected at once to R1,000, puts it before a supervisor again.
2. A mistyped raise puts a held month back on the lists, even once it's corrected. In July, with A's
   March list unreported, award R2,001 and then R2,000. B's list offers the March that A may have paid.
3. If her March was stolen and she collected April twice, rejecting the theft gives her nothing once
   April's is written off. The rejection takes back the write-off, and the supervisor isn't told.
4. A grant that a build from before queries stopped, and that this one puts back, is owed in full. In
   November that was R18,000, of which R10,000 had lapsed.
5. After a kill, a journal that's cut short opens without what was cut. With three quarters gone, all
   30 acknowledged payments were lost, and the log spoke only of 21 bytes. After a clean stop it's
   refused. That's the store's doing, but pay points won't send those again, and README.md advises a
   backup only before an upgrade.
