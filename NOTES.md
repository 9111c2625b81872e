# Notes

## Open questions about the spec
1. **What if a ship's delay pushes the shipper's own later delay up the scale?** A ready container
   waits a week for a late ship, and then its shipper asks for a later one. The scale mustn't
   restart, so the shipper's days are dearer than they'd have been, yet it must pay nothing extra
   for the ship's delay. We charge those days at the scale's full rate, and take the difference off
   as *relief*, shown beside the rate. The terminal goes without it, since passing it to the line
   would charge one day to two parties.
2. **Is a roll a ship's delay?** We say yes, unless the shipper is ruled to have caused it.
3. **What's in the precedence table?** The spec gives none. The terminal may supply one, and the
   default is shipper, terminal, line, nobody. So a day is waived only if no party caused it.
4. **What if a delay has no ruling yet, or no delay explains an extra day?** We don't guess. That
   container is held back and reported, its invoices stand, and the others are billed.

## Rules that must always hold
1. Each day in the yard is free, waived or charged to exactly one party.
2. A change of payer never restarts the rising rate scale.
3. A shipper whose container was ready on time pays nothing extra for a ship's delay.
4. Nobody pays for an extra day or move that they didn't cause.
5. Nobody is charged twice. After a rebill, each party's invoices less its credit notes are exactly
   what it owes, and rebilling again issues nothing.
6. An issued document is never changed or lost, and no two have the same number.
