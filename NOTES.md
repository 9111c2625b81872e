# Notes

## Open questions about the spec
None.

## Rules that must always hold
1. Each day in the yard is free, waived or charged to exactly one party.
2. A change of payer never restarts the rising rate scale.
3. A shipper whose container was ready on time pays nothing extra for a ship's delay. That goes for
   an overdue ship's delay however late it's announced. The container was ready if, at the cutoff,
   or on the day that it left if that was sooner, it was in the yard with its papers complete, and
   under no hold that's ruled its shipper's.
4. Nobody pays for an extra day or move that they didn't cause.
5. Nobody is charged twice. After a rebill, each party's invoices less its credit notes are exactly
   what it owes, and rebilling again issues nothing. A run for one visit holds it back rather than
   charge for what may still stand under another.
6. An issued document is never changed or lost, and no two have the same number.
7. The command never saves a new document that's dated more than a day after today's date in UTC.
8. Every cent is counted once. An account's balance is its invoices and refunds less its credit
   notes and payments, and equals what's open less its credit. No account has both something open
   and credit.
9. One account's money never settles another's debt.
10. An entry dated later never raises what's open on an earlier one, so what's settled stays
    settled.
11. A run for one visit issues no document for any other visit.
12. A full rebill that follows a run for one visit, with the same records, leaves each company owing
    what a full rebill alone would have.
13. No rebill credits an invoice that's dated before both its visit's booking and its gate-in.
14. Papers that are completed after a container left never make it ready on time.

## Other rules
Days and rates
- The day of gate-in and the day that the container leaves both count, as do weekends and holidays.
  One that's still in the yard is billed through `as_of`.
- Free days are the first days of the stay, planned or extra. Waived days move the scale on too.
- The tariff that's in force for the container's type at gate-in holds for the whole stay.
- If a ship's delay pushes a ready shipper's own later days up the scale, they're charged at the
  scale's full rate, and the difference is taken off as *relief*, shown beside the rate. The
  terminal goes without it.
- A scale that falls is refused. Amounts have two decimal places, one currency and no tax.

Delays
- A roll is a ship's delay, unless the shipper is ruled to have caused it.
- The terminal may supply the precedence table. The default is shipper, terminal, line, nobody,
  which waives a day only if no party caused it.
- Extra days count from the earliest day that the container was ever due to leave, whether it was
  moved to an earlier ship or its own ship came early. A later delay's cause pays for them, even for
  days that the first booking would have cost the shipper.
- The booked departure is the one that had been announced before the day of the booking. A roll
  lasts until the new ship's departure as announced before the day of the roll. A change that's
  announced on either day, or later, is a delay of its own, until the day of the next roll is over.
- If that departure had passed, the planned days or the roll last through the day of the booking or
  roll. So a sailing change only takes days after the container was put on that ship.
- A change that's announced after the container was rolled off that ship counts too, if the
  departure that it replaces was before the day of that roll. It counts just as though announced on
  that day. If the container had been put back on that ship by the time of the real announcement,
  it's also a delay of its own there.
- If a ship makes up time, or the container is moved to an earlier one, the delays so far are
  shortened, and then the planned days. Days through the date of that change or roll stay as they
  were, even if it names a departure that had passed.
- If a shipper takes its container off a late ship, that ship's delay keeps its days, even those
  after the roll, and the roll has only the days that it added.
- A hold covers the day that it's placed and the day that it's released.
- Whether a container is ready on time is judged at the end of a cutoff day. Any cutoff that was in
  force while it was booked on that ship will do, and it then counts as on time for each later ship
  too.
- A cutoff that comes after the container left counts only if it was announced by the day that it
  left. Whether the container was ready is then judged at the end of that day. A change that counts
  as announced on the day of a roll does so here too, even if it really came after the container
  left.
- A hold over a cutoff makes it late only if the latest ruling on that hold blames the shipper. One
  with no ruling yet doesn't, and if it's later ruled the shipper's, the next rebill corrects the
  bill. A hold's own days earn no relief.
- If it's rolled on or before a cutoff day, and the shipper isn't ruled to have caused that, it's
  also on time for that ship if it is for the next one that it's given. After the shipper's own
  roll, or with no new ship yet, only the old ship's cutoff counts for that ship's delay.
- A delay needs a ruling only if it covers an extra day, or a move names it.
- The latest ruling on a delay stands. A ruling that blames a shipper for a sailing change is
  refused.
- Of two rulings, rolls, changes or moves on one day, the one that's listed later came later.

Moves
- A move that names a delay goes to that delay's cause, even on a free day.
- Of the others, the first `receive` and the first `load` are the shipper's, and the rest go to
  whoever answers for that day.

Documents
- A document is for one visit and one payer, and is dated `as_of`. The terminal gets invoices too.
- A credit note cancels whole lines of one invoice. Lines that are still right aren't touched, and a
  lump sum is always credited and replaced by the days and moves themselves.
- An invoice that names another container than its visit's record does is credited and replaced,
  unless rule 13 forbids that.
- Containers are told apart by the letters and digits of their numbers, whatever their case, so
  `MSKU1234565` is `msku 123456-5`. Ids and companies' names have to match exactly.
- Numbers go on from the ledger's highest `INV-` and `CN-`.
- A visit that's in the ledger and not in the records is left alone, and doesn't stop the run.
- A visit is held back if a delay that needs a ruling has none, or no delay explains an extra day.
  It's reported, its invoices stand, and the others are billed.
- A visit is held back if one roll leaves it with no ship, a later roll made while it still has none
  is blamed on a party that didn't cause the first, and the first has an extra day of the stay after
  the later one's date. A later roll that's ruled nobody's, or has no ruling, blames no party. Both
  rolls are named, and `statement` holds the visit back too. To release it, add a roll to the ship
  that was offered, ahead of the later roll, or give both one cause.
- A visit is held back if a line still stands under its id, on an invoice that's dated before both
  its booking and its gate-in. The first such invoice in the ledger is named, ahead of any other
  reason. To release it, give the visit an id of its own, or correct its dates.
- A visit is also held back if it has a document dated after `as_of`, if a move names a delay that
  isn't its own, or if an invoice's total wouldn't fit in 63 bits of cents.
- So is a visit that may be invoiced under another visit, if that one is held back or isn't in the
  records. That's when one of these stands under the other visit, for this container:
  - a day of this stay
  - a lump sum, unless it was invoiced before this booking and gate-in
  - a move with the id of one that this visit would be charged for, unless it was invoiced before
    this move was made, or this move stands under this visit already
- That can hold back a container that really came back soon. To release it, put the other visit in
  the records too, or correct the id.

A run for one visit
- It issues what a full rebill would for that visit, in the same order, and its numbers leave no
  gaps for other visits. If a full rebill would hold the visit back, so does this, for the same
  reason. No other visit is reported.
- Nobody is charged twice, even until the next full rebill. So it also holds the visit back if it
  might charge a second time for what a full rebill would credit under another visit. That's when
  one of these stands there, for this container:
  - a day that this run would invoice
  - a lump sum that may be this visit's, as above, if this run would invoice a day or move that
    doesn't stand under this visit already
  - a move that may be this visit's, as above, and that a full rebill would credit
- So that never holds back a visit that needs only credit notes, or nothing. To release one, rebill
  the other visit first, or run a full rebill. Two visits that have each other's days, or whose lump
  sums hold each other back, need the full one.

Accounts
- An account belongs to one party and name, and the terminal has none. Its entries are its
  documents, payments and refunds dated through `as_of`, in date order. On one day, documents come
  first, then payments, then refunds, each as listed. Oldest means first in this order.
- A credit note dated before its invoice takes that invoice's date, and is shown with it.
- Settling goes day by day:
  1. An invoice or a refund opens for its amount.
  2. A credit note, or a payment that names an invoice, reduces what's open on that invoice. Any
     excess goes, at the end of that day, to the account's open invoices for the same visit, oldest
     first.
  3. What's left, with payments that name no invoice and earlier credit, goes to open refunds and
     then to open invoices, oldest first.
  4. What remains is the account's credit.
- Whatever is open falls due `terms` days after its date. It's `current` through that day, and then
  `overdue`. A due date past the calendar's end is shown as `after 9999`.
- An open invoice is `queried` instead if a full rebill with these records would hold back its visit
  or credit any of its lines. That rebill sees the whole ledger, even documents dated after `as_of`.
  Being queried doesn't affect settling.
- Accounts are ordered by name in character-code order, a line before a shipper of the same name.
- A payment or a refund may have a document's number as its id. It's still a separate entry.

Refusals
- Every command refuses a second `--visit` or `--company`, even with the same value, and names the
  option.
- The whole run is refused for an unknown field, a repeated or unknown id, a visit with no tariff,
  dates out of order, an event dated after `as_of`, or two visits of one container on the same day.
  Sailing changes, rolls and holds share one set of ids.
- Dates are out of order if a container leaves before its gate-in, its booking or a roll, a roll is
  before the booking, a move is outside the stay, a hold is released before it's placed, or a cutoff
  is after its departure. A sailing change, a hold or a ruling may be dated after the container
  left.
- A `rebill` that isn't a dry run is refused if `as_of` is more than a day after today's date in
  UTC, even if it would have issued nothing. The command reads the clock for that alone.
- A run for one visit is refused for whatever refuses a full rebill, and for an id that isn't a
  visit in the records, even if the ledger has it.
- A ledger that's missing is refused, and so is one that repeats a number or credits a line that
  isn't standing.
- `account` refuses the records and ledgers that a dry run does, and a `--company` that has no
  account to print. It refuses these in the payments, even in entries dated after `as_of`, and names
  the entry if there is one:
  - an unknown field, or `terms` that isn't a whole number from 0 to 365
  - an id that's repeated across payments and refunds
  - an amount that isn't above zero in whole cents, or doesn't fit in 63 bits of them
  - a payer that's the terminal, or has no invoice in the ledger
  - a payment naming an invoice that's missing, isn't its payer's, or is dated after it
