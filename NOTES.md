# Notes

## Open questions for the owner

SPEC.md leaves these open. Each has the answer that the service uses until you say otherwise.

1. **What is the protected minimum?** R500 a month for everyone, unless `PROTECTED_MINIMUM` says
   otherwise. Nothing is recovered from a grant that is already at or under it.
2. **When does a month lapse?** It can be collected in that month and the three after it. Back pay
   gets its three months from when it's awarded.
3. **Does a doubtful payment count while it waits for a supervisor?** Yes, so that it isn't paid
   again. If the wrong person took it, the beneficiary is short until the supervisor rejects it.
4. **What if a pay point never reports?** The months that it might have paid are held for good.
   Nobody can overrule that, but a supervisor can issue a new token to report from paper records.

## Rules that must always hold

1. A payment that is uploaded twice counts once.
2. Two real payments are both kept, however alike they are, and whatever is wrong with them.
3. Recovery never cuts a month's grant below the protected minimum.
4. A month never lapses while a pay point that might have paid it has yet to report.
5. Every cent that was handed over is accounted for: it pays the oldest month that it could have
   paid, or it's an overpayment.
6. An overpayment is never taken from a later month unless a supervisor says so, and never more
   than was overpaid.
7. Back pay is exactly what the changed award adds, and there's always time to collect it.
