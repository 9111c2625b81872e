# Reviews

## 2027-01-07, after `rebill --visit`
**No bug found.** Some cases that follow the written rules could still hurt a user. They're listed
below for the owner.

### What was tried
All of this ran on the built program, except for one run of the library from another project.
- 1,200 random histories with new rulings, swapped ids, returning containers and lump sums. In about
  7,000 runs for one visit, each matched its dry run, and either issued just its part of a full
  rebill or was held back. None billed a day twice, and a full rebill afterward left the same lines
  standing as one alone. The accounts matched a separate model of settling and statuses.
- Rolls and sailing changes that meet: on the day of a booking, before and after a roll, and with no
  new ship yet.
- A ledger that's empty, cut short, missing, piped or linked, twelve runs at once, and lost output.
- Odd names, dates, amounts and serial numbers, and `as_of` tomorrow and the day after.
- A stay through the year 9999, and 50,000 containers with 2,000 tariffs and 100 sailing changes.
  Each took under 5 s. Nineteen months of 50,000 containers made a 1.1 GB ledger, which still worked
  but took 10 to 16 s and up to 8.7 GB a run.

### For the owner to decide
Worst first. Each was seen, with the tariff of examples/records.json. Dates are in March 2024.

1. **Two correct lump sums can block `--visit` for both visits.** A container stays from the 6th to
   the 14th as V1, and from the 22nd to the 28th as V2. Each visit has its own lump sum, dated the
   31st. V1's late ship is ruled the line's, so its shipper is due 70.00 back.
   - `--visit V1` exits 1 and names V2, and `--visit V2` exits 1 and names V1. A full rebill holds
     back neither, so the ticket asks for V1's documents.
   - README.md's "rebill that one first" goes in a circle here, and its limits don't say so. Only a
     full rebill gets the shipper its credit note, and that's what the option was meant to avoid.
   - The same happens if V1's lump sum is dated the 14th and V2 was booked on the 12th. If V2 was
     booked later, V1 alone is held back, until V2 has been rebilled.
   - This is the open question in NOTES.md. Reused move ids do it too, which that doesn't mention. If
     each visit has its own `M1`, and new rulings start to charge V1's and change the payer of V2's,
     then `--visit V1` is held back.
2. **An older export with the same `as_of` undoes a ruling.** Export the records, add a ruling that
   moves 70.00 from the line to the terminal, and run `--visit` with that. A full rebill from the
   first export then credits the terminal, invoices the line again and exits 0. Only an earlier
   `as_of` is caught. Same-day runs for one visit make this likelier.
3. **Reusing a visit's id cancels the earlier visit's invoices.** V1 is billed 90.00. Next month's
   records call another container and shipper V1. The rebill credits the whole 90.00 and exits 0, by
   the rule for an invoice that names another container. Neither README.md nor NOTES.md says that an
   id may never be used again.
4. **`--visit V1 --visit V2` rebills only V2,** and exits 0 without a word about V1.
5. **A mistyped sailing change costs the line money, even if it's corrected that day.** A ship for
   the 20th is announced on the 2nd as leaving on the 2nd, and then for the 20th again. Both changes
   are ruled the line's. A container stays from the 10th to the 20th, just as it was booked, and the
   line pays its 170.00 of storage. Extra days count from the earliest day that it was ever due.
6. **A ledger with two hard links becomes two ledgers** at the first save, and a rebill through the
   other name issues the same numbers again. A symbolic link is safe.
7. **README.md's other limits are as it says.** These are billed again, with exit 0: days invoiced
   with both the visit and the container mistyped, and a move invoiced under another id before it
   was made. An invoice under a mistyped id goes `overdue` while the real visit is held back. A
   document dated years ahead blocks `--visit` too.
