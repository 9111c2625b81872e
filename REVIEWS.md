# Reviews

## 2027-01-07, after `rebill --visit`
**No bug found.** Some cases that follow the written rules could still hurt a user. They're listed
below for the owner.

### What was tried
All of this ran on the built program, except for one run of the library from another project.
- 1,200 random histories with new rulings, swapped ids, returning containers and lump sums. In about
  7,000 runs for one visit, each matched its dry run, and either issued just its part of a full
  rebill or was held back. None billed a day twice, and a full rebill afterward left the same lines
  standing as one alone. The accounts matched a separate model of settling and statuses.
- Rolls and sailing changes that meet: on the day of a booking, before and after a roll, and with no
  new ship yet.
- A ledger that's empty, cut short, missing, piped or linked, twelve runs at once, and lost output.
- Odd names, dates, amounts and serial numbers, and `as_of` tomorrow and the day after.
- A stay through the year 9999, and 50,000 containers with 2,000 tariffs and 100 sailing changes.
  Each took under 5 s. Nineteen months of 50,000 containers made a 1.1 GB ledger, which still worked
  but took 10 to 16 s and up to 8.7 GB a run.

### For the owner to decide
Worst first. Each was seen, with the tariff of examples/records.json. Dates are in March 2024.

1. **Two correct lump sums can block `--visit` for both visits.** A container stays from the 6th to
   the 14th as V1, and from the 22nd to the 28th as V2. Each visit has its own lump sum, dated the
   31st. V1's late ship is ruled the line's, so its shipper is due 70.00 back.
   - `--visit V1` exits 1 and names V2, and `--visit V2` exits 1 and names V1. A full rebill holds
     back neither, so the ticket asks for V1's documents.
   - README.md's "rebill that one first" goes in a circle here, and its limits don't say so. Only a
     full rebill gets the shipper its credit note, and that's what the option was meant to avoid.
   - The same happens if V1's lump sum is dated the 14th and V2 was booked on the 12th. If V2 was
     booked later, V1 alone is held back, until V2 has been rebilled.
   - This is the open question in NOTES.md. Reused move ids do it too, which that doesn't mention. If
     each visit has its own `M1`, and new rulings start to charge V1's and change the payer of V2's,
     then `--visit V1` is held back.
2. **An older export with the same `as_of` undoes a ruling.** Export the records, add a ruling that
   moves 70.00 from the line to the terminal, and run `--visit` with that. A full rebill from the
   first export then credits the terminal, invoices the line again and exits 0. Only an earlier
   `as_of` is caught. Same-day runs for one visit make this likelier.
3. **Reusing a visit's id cancels the earlier visit's invoices.** V1 is billed 90.00. Next month's
   records call another container and shipper V1. The rebill credits the whole 90.00 and exits 0, by
   the rule for an invoice that names another container. Neither README.md nor NOTES.md says that an
   id may never be used again.
4. **`--visit V1 --visit V2` rebills only V2,** and exits 0 without a word about V1.
5. **A mistyped sailing change costs the line money, even if it's corrected that day.** A ship for
   the 20th is announced on the 2nd as leaving on the 2nd, and then for the 20th again. Both changes
   are ruled the line's. A container stays from the 10th to the 20th, just as it was booked, and the
   line pays its 170.00 of storage. Extra days count from the earliest day that it was ever due.
6. **A ledger with two hard links becomes two ledgers** at the first save, and a rebill through the
   other name issues the same numbers again. A symbolic link is safe.
7. **README.md's other limits are as it says.** These are billed again, with exit 0: days invoiced
   with both the visit and the container mistyped, and a move invoiced under another id before it
   was made. An invoice under a mistyped id goes `overdue` while the real visit is held back. A
   document dated years ahead blocks `--visit` too.

## 2027-01-07, a second look: statements, input and saving
**One bug found.** Below it are three more cases for the owner. All use the tariff of
examples/records.json and the default precedence table, and dates are in March 2024.

### Bug: a container counts as ready at a cutoff that came after it had left the yard
**Input.** examples/records.json with `as_of` 2024-03-31 and these three fields, and the ledger `[]`:

```json
"sailings": [{"id": "A", "cutoff": "2024-03-08", "departs": "2024-03-10", "changes": [
  {"id": "late", "announced": "2024-03-09", "cutoff": "2024-03-18", "departs": "2024-03-20"}]}],
"visits": [{"id": "V1", "container": "MSKU1234565", "container_type": "40ft",
  "shipper": "Acme Tea", "line": "Blue Line", "sailing": "A", "booked": "2024-03-01",
  "gate_in": "2024-03-06", "ready": "2024-03-17", "left": "2024-03-14",
  "holds": [{"id": "H", "placed": "2024-03-07", "released": "2024-03-14"}]}],
"rulings": [{"delay": "late", "date": "2024-03-20", "cause": "line"},
  {"delay": "H", "date": "2024-03-20", "cause": "shipper"}]
```

Customs holds the container for its shipper's fault, and the shipper takes it back on the 14th. Its
papers are only complete three days after that.

**The right answer** is 90.00 for Acme Tea, and nothing for Blue Line. NOTES.md's rule 3 has a
container ready if, at the cutoff, "it was in the yard with its papers complete", and under no hold
of its shipper's. On the 8th this one was held and had no papers, and on the 18th it wasn't in the
yard. So it was never ready, and the table gives the 11th to the 14th to the shipper's hold.

**What the program did.** `rebill` invoices Acme Tea 20.00 and Blue Line 70.00, and exits 0. Without
`ready`, it gives the right answer.

It also undoes a bill that was right. Make `ready` the 6th, and let `late` keep the cutoff of the 8th
and depart on the 17th. The shipper is rightly billed 90.00. Then add a change that's announced on
the 16th, two days after the container left, with the cutoff on the 18th and the departure on the
20th. The next `rebill` credits the shipper 70.00 and invoices the line for it.

### What was tried
- 90,000 random visits on shared ships, against a separate model of statements, with rolls to no
  ship, appeals, moves and shuffled precedence tables, over leap days and year ends. The two agreed
  on every payer, rate and relief, and on which visits are held back, but for 245 visits that had
  left before a cutoff, as above.
- Ways of writing amounts, dates and names in JSON, repeated and misspelled fields, a byte-order
  mark, UTF-16 and deep nesting. Options in any position, mistyped options and swapped files.
- 240 rebills that were sent one of four signals at a random moment, a file size limit, and closed
  or full output streams. The ledger was always the old one or the new one. Saving keeps its
  permissions.
- The library, with one ledger kept in memory through 200 appeals, against one that's reloaded.
- 50,000 shippers, 2,000 tiers, and 5,000 stays of one container, each in under 3 s. The slowest was
  200 containers that were invoiced daily for three years and then all ruled again. Commands on
  that ledger took 6 to 12 s. Invoiced weekly, they took just over a second.

### For the owner to decide
Worst first. In the first two, the container is in the yard and ready on the 6th, for a ship with
its cutoff on the 8th that's due to leave on the 10th.

1. **A line that announces its delay late doesn't pay for it.** The ship doesn't come, and on the
   15th the shipper moves its container to one that leaves on the 17th. That roll is ruled the
   shipper's. The first ship is put back to the 25th, which is ruled the line's. If that's announced
   on the 15th, the shipper pays 20.00 and the line 190.00. If it's announced on the 16th, the
   shipper pays all 210.00, even for the days that it waited for that ship. This follows NOTES.md,
   where a change only counts "until the day of the next roll is over", but it goes against rule 3.
2. **After a roll with no new ship, its cause pays for whichever ship is chosen.** The line rolls
   the container on the 10th, with no `to`. On the 11th the shipper passes over a ship on the 12th
   for one on the 30th, and that roll is ruled the shipper's. The line pays 710.00, and the ruling
   has no effect. Had the first roll named the ship on the 12th, the line would pay 30.00. A test
   expects this, but neither README.md nor NOTES.md says it.
3. **A credit given by hand can't be kept.** A credit note for 30.00 of a 130.00 lump sum gets the
   whole ledger refused. One for a whole line that's right, such as a move that's let off as a
   favor, is accepted, and the next rebill invoices that move again with exit 0.
