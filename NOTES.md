# Notes

## Open questions about the spec
None.

## Rules that must always hold
1. Each day in the yard is free, waived or charged to exactly one party.
2. A change of payer never restarts the rising rate scale.
3. A shipper whose container was ready on time pays nothing extra for a ship's delay. That's a
   sailing change, however late an overdue ship's is announced, or a roll that the shipper isn't
   ruled to have caused.
   - A container is ready on time if, at the end of a cutoff day, it's in the yard with its papers
     complete, and under no hold that's ruled its shipper's. One with no ruling yet doesn't make it
     late, unless it's later ruled the shipper's.
   - Any cutoff that was in force while it was booked on that ship will do, and it then counts as on
     time for each later ship too.
   - A cutoff that comes after the container left counts only if it was announced by the day that it
     left. The container is then judged at the end of that day, so papers that are completed after
     it left never make it ready.
   - If it's rolled on or before a cutoff day, and the shipper isn't ruled to have caused that, it's
     also on time for that ship if it is for the next one that it's given. After the shipper's own
     roll, or with no new ship yet, only the old ship's cutoff counts for that ship's delay.
4. Nobody pays for an extra day or move that they didn't cause.
5. Nobody is charged twice. After a rebill, each party's invoices less its credit notes are exactly
   what it owes, and rebilling again issues nothing. A run for one visit holds it back rather than
   charge for what may still stand under another.
6. An issued document is never changed or lost, and no two have the same number.
7. The command never saves a new document that's dated more than a day after today's date in UTC. It
   reads the clock for that alone, and refuses such a rebill even if it would have issued nothing.
8. Every cent is counted once. An account's balance is its invoices and refunds less its credit
   notes and payments, and equals what's open less its credit. No account has both something open
   and credit.
9. One account's money never settles another's debt.
10. What's settled stays settled as time passes: with the same files, a later `as_of` never shows
    more open on an entry.
11. A run for one visit issues no document for any other visit.
12. A full rebill that follows a run for one visit, with the same records, leaves each company owing
    what a full rebill alone would have.
13. No rebill credits an invoice that's dated before both its visit's booking and its gate-in, even
    one that names another container, since the id may have been used before. While a line of such
    an invoice stands, the visit is held back, and the first of them in the ledger is named, ahead
    of any other reason. To release the visit, give it an id of its own, or correct its dates.

## Other rules
README.md explains the terms and gives the main rules, which aren't repeated here.

### Days and rates
- The day of gate-in and the day that the container leaves both count, as do weekends and holidays.
  One that's still in the yard is billed through `as_of`.
- Free days are the first days of the stay, planned or extra. Waived days move the scale on too.
- If a ship's delay pushes a ready shipper's own later days up the scale, they're charged at the
  scale's full rate, and the difference is taken off as *relief*, shown beside the rate. The
  terminal goes without it. A hold's own days earn no relief.
- A move is charged even on a free day.
- Amounts have two decimal places, one currency and no tax.

### Delays
- The terminal may supply the precedence table. The default is shipper, terminal, line, nobody,
  which waives a day only if no party caused it.
- The planned days end early if the container was moved to an earlier ship, or its own ship came
  early. A later delay's cause pays for the days after that, even those that the first booking would
  have cost the shipper.
- The booked departure is the one that had been announced before the day of the booking. A roll
  lasts until the new ship's departure as announced before the day of the roll. If that departure
  had passed, the planned days or the roll last through the day of the booking or roll. So a sailing
  change only takes days after the container was put on that ship.
- A sailing change is a delay of its own if it's announced from the day that the container was put
  on that ship through the day that it was rolled off.
- A change that's announced after that roll counts too, if the departure that it replaces was before
  the day of the roll. It counts as though announced on that day, and so does its cutoff, even if it
  really came after the container left. If the container had been put back on that ship by the time
  of the real announcement, it's also a delay of its own there.
- If a ship makes up time, or the container is moved to an earlier one, the delays so far are
  shortened, and then the planned days. Days through the date of that change or roll stay as they
  were, even if it names a departure that had passed.
- If a shipper takes its container off a late ship, that ship's delay keeps its days, even those
  after the roll, and the roll has only the days that it added.
- A hold covers the day that it's placed and the day that it's released.
- Of two rulings, rolls, changes or moves on one day, the one that's listed later came later.

### Documents
- A document is for one visit and one payer. The terminal gets invoices too.
- A credit note cancels whole lines of one invoice. A lump sum is always credited, and replaced by
  the days and moves themselves.
- Containers are told apart by the letters and digits of their numbers, whatever their case, so
  `MSKU1234565` is `msku 123456-5`. Ids and companies' names have to match exactly.
- Numbers go on from the ledger's highest `INV-` and `CN-`.

### Visits that are held back
- A visit gets no statement, and so is held back, for the first of these that applies:
  - A move names a delay that isn't the visit's own.
  - A delay that covers an extra day has no ruling.
  - No delay explains an extra day.
  - A delay that a move names has no ruling. No other delay needs one.
  - One roll leaves it with no ship, a later roll made while it still has none is blamed on a party
    that didn't cause the first, and the first has an extra day of the stay after the later one's
    date. A later roll that's ruled nobody's, or has no ruling, blames no party. Both rolls are
    named. To release it, add a roll to the ship that was offered, ahead of the later roll, or give
    both one cause.
- A rebill holds back a visit that may be invoiced under another, if that one is held back or isn't
  in the records. That can catch a container that really came back soon. It happens when one of
  these stands under the other visit, for this container:
  - a day of this stay
  - a lump sum, unless it was invoiced before this booking and gate-in
  - a move with the id of one that this visit would be charged for, unless it was invoiced before
    this move was made, or this move stands under this visit already
- A run for one visit holds it back if a full rebill would, for the same reason. It also does so if
  one of these stands under any other visit, for this container:
  - a day that this run would invoice
  - a lump sum that may be this visit's, as above, if this run would invoice a day or move that
    doesn't stand under this visit already
  - a move that may be this visit's, as above, and that a full rebill would credit
- Otherwise that run issues the visit's documents in the order that a full rebill would, and their
  numbers leave no gaps for other visits.

### Accounts
- An account belongs to one party and name. Its entries are its documents, payments and refunds
  dated through `as_of`, in date order. On one day, documents come first, then payments, then
  refunds, each as listed. Oldest means first in this order.
- A credit note dated before its invoice takes that invoice's date, and is shown with it.
- A payment or a refund may have a document's number as its id. It's still a separate entry.
- Settling goes day by day, whatever an invoice's status:
  1. An invoice or a refund opens for its amount.
  2. A credit note, or a payment that names an invoice, reduces what's open on that invoice. Any
     excess goes, at the end of that day, to the account's open invoices for the same visit, oldest
     first.
  3. What's left, with payments that name no invoice and earlier credit, goes to open refunds and
     then to open invoices, oldest first.
  4. What remains is the account's credit.
- Whatever is open falls due `terms` days after its date, and is still `current` on that day. A due
  date past the calendar's end is shown as `after 9999`.
- The rebill that decides what's `queried` sees the whole ledger, even documents after `as_of`.
- Accounts are ordered by name in character-code order, a line before a shipper of the same name.

### Refusals
- The records are refused for any of these:
  - an unknown field, or a repeated or unknown id. Sailing changes, rolls and holds share one set of
    ids
  - a scale that falls, or a visit with no tariff
  - a ruling that blames a shipper for a sailing change
  - an event dated after `as_of`, or two visits of one container on the same day
  - a container that leaves before its gate-in, its booking or a roll, a roll before the booking, a
    move outside the stay, a hold that's released before it's placed, or a cutoff after its
    departure
- A ledger is refused if it's missing, repeats a number or credits a line that isn't standing.
- `--company` is refused for a name that has no account to print.
- The payments are refused for any of these, even in an entry dated after `as_of`. The message names
  the entry, if there is one.
  - an unknown field, or `terms` that isn't a whole number from 0 to 365
  - an id that's repeated across payments and refunds
  - an amount that isn't above zero in whole cents, or doesn't fit in 63 bits of them
  - a payer that's the terminal, or has no invoice in the ledger
  - a payment naming an invoice that's missing, isn't its payer's, or is dated after it
