# Rolled container charges

When an export container misses its ship, it waits in the terminal's yard and runs up charges for
storage and handling. Often the shipper has been invoiced for them before anyone knows whose fault
the wait was. This program gives each extra day and move to whoever caused it, and issues the credit
notes and invoices that correct the earlier bill. Given the payments, it also says what each company
still owes. It's a Stet library, with a small command that drives it.

## A first rebill
In [the example](examples/records.json), Acme Tea's container was to sail on 10 March. The ship was
two days late, which was Blue Line's fault. Then the terminal left the container behind until the
15th. Acme Tea has been [invoiced 335.00](examples/ledger.json) for the whole stay.

Run these from the project's folder. They work on a copy of the ledger, because a rebill adds to it.

    stet build
    cp examples/ledger.json tmp/ledger.json
    tmp/main rebill examples/records.json tmp/ledger.json

The last command prints the documents that it issued:

    Credit note CN-000001 of 2024-03-18, against INV-000417
    To Acme Tea (shipper), for MSKU1234565 (V1)
    Storage 9 to 15 March  130.00
    move M2                 35.00
    total credited         165.00

    Invoice INV-000418 of 2024-03-18
    To Acme Tea (shipper), for MSKU1234565 (V1)
    storage 2024-03-09  10.00
    storage 2024-03-10  10.00
    total due           20.00

    Invoice INV-000419 of 2024-03-18
    To Blue Line (line), for MSKU1234565 (V1)
    storage 2024-03-11  10.00
    storage 2024-03-12  20.00
    total due           30.00

    Invoice INV-000420 of 2024-03-18
    To North Quay (terminal), for MSKU1234565 (V1)
    storage 2024-03-13   20.00
    storage 2024-03-14   20.00
    storage 2024-03-15   40.00
    move M2              35.00
    total due           115.00

Acme Tea now pays only for the days that it planned on, and for having its container received and
loaded. If you run the rebill again it prints nothing, since the ledger is now right.

## Terms
- A **visit** is one stay of one container in the yard. It begins at **gate-in**, the day that the
  container arrives.
- The three **parties** are the shipper, whose cargo it is, the shipping line and the terminal.
- A **sailing** is one departure of a ship. Its **cutoff** is the last day for a container to be
  ready for it, which means in the yard, with its papers complete, and not held for its shipper's
  fault.
- A **delay** is a sailing change, a roll or a hold. A **sailing change** gives a ship new dates. A
  **roll** takes a container off its ship, and puts it on another or leaves it with none for now. A
  **hold** is when customs stops the container.
- A **ruling** is the terminal's decision on who caused a delay: one of the parties, or nobody.
- A **move** is one handling of the container: `receive`, `load`, `shift` or `inspect`.
- A **tariff** gives a type of container its free days, a rising **scale** of daily rates, and a
  price for each kind of move.
- The **records** are the terminal's tariffs, sailings, visits and rulings, as it knew them at the
  end of one day. That day is **`as_of`**, and new documents are dated with it.
- The **ledger** has every invoice and credit note that's been issued. An invoice's line **stands**
  until a credit note cancels it. A **lump sum** is a line that doesn't list its days or moves.
- A visit is **held back** if it can't be billed safely yet. It's reported with the reason, its
  invoices stand, and the other visits are billed.

## Who pays
The tariff that's in force for the container's type at gate-in holds for the whole stay. After the
free days, the shipper pays for the planned days, which end with the earliest departure that the
container was ever due on.

Each later day is an extra day, which belongs to a delay, and the latest ruling on that delay says
who pays. A day that nobody caused is waived. Where delays overlap, a precedence table picks one,
but a shipper whose container was ready at the cutoff pays nothing extra for a ship's delay.

A move that names a delay goes to whoever caused that. Of the others, the first `receive` and the
first `load` are the shipper's, and the rest go to whoever answers for that day.

[NOTES.md](NOTES.md) has the finer rules.

## The commands
    tmp/main rebill RECORDS LEDGER [--dry-run] [--visit ID]
    tmp/main statement RECORDS [--visit ID]
    tmp/main show LEDGER
    tmp/main account RECORDS LEDGER PAYMENTS [--company NAME]

A second `--visit` or `--company` is refused by name, even if it has the same value.

| Exit code | Meaning |
|-|-|
| 0 | Every visit that was asked for was dealt with, or the accounts were printed. |
| 1 | Some were held back, as for a missing ruling, and are listed on standard error. |
| 2 | The arguments or a file's contents were refused, or a file couldn't be read or saved. |
| 3 | The output was lost. Any new documents are in the ledger. |

### rebill
`rebill` credits the lines that are wrong, invoices what's missing, and leaves correct lines alone.
It replaces an invoice that names the wrong container. It prints the new documents and adds them to
the ledger, or with `--dry-run` only prints them. A visit that's only in the ledger is left alone.

A visit is held back if the records don't yet say who pays, if it has a document dated after
`as_of`, or if an invoice's total wouldn't fit in 63 bits of cents. It's also held back if its id
seems to have been used before, or if it may be invoiced under another visit's id. In that last
case, correct the id, or see that the other visit is in the records and can be rebilled too.

`--visit ID` does just that visit's part of a full rebill, and reports no other visit. It refuses
whatever a full rebill does, and an ID that isn't in the records. If it would invoice something that
may still stand under another visit, it holds the visit back and names the other. Rebill that one
first, or run a full rebill.

`rebill` refuses records whose `as_of` is more than one day after today's date in UTC. A dry run and
the other commands take any date, so they can show what a longer wait would cost.

### statement and show
`statement` lists who pays for each day and move, for every visit or for `--visit ID`. `show` prints
every document in the ledger.

### account
`account` shows what each company owes on `as_of`, once its payments are counted, or with
`--company NAME` what one does. The terminal has no account. The command changes no file, and
refuses the records and ledgers that a dry run does. After the first rebill above,

    tmp/main account examples/records.json tmp/ledger.json examples/payments.json --company 'Acme Tea'

shows that the shipper had overpaid, and has been refunded part of that:

    Account of Acme Tea (shipper) on 2024-03-18
    date        entry                  container     amount  open  due  status
    2024-03-15  invoice INV-000417     MSKU1234565   335.00
    2024-03-16  payment P1                          -335.00
    2024-03-18  credit note CN-000001  MSKU1234565  -165.00
    2024-03-18  invoice INV-000418     MSKU1234565    20.00
    2024-03-18  refund R1                            100.00
    current      0.00
    overdue      0.00
    queried      0.00
    in credit   45.00
    balance    -45.00

What's still open is `current` until it's due, and then `overdue`. An invoice is `queried` instead
if a full rebill would credit any of it or hold back its visit.

## The files
All three are JSON.
- [examples/records.json](examples/records.json) shows every field of the records, and
  [src/records.stet](src/records.stet) says which may be left out.
- A ledger is a list of documents, and a new one is `[]`. Put what was invoiced already in it, under
  the visit's id, as [examples/ledger.json](examples/ledger.json) does. A line's item is
  `{"storage": DATE}`, `{"move": ID}` or `{"lump_sum": TEXT}`.
- [examples/payments.json](examples/payments.json) shows every field of the payments. `terms` is the
  number of days to pay in, and only `invoice` and `refunds` may be left out.

## The library
Add this folder to your project with `stet add DIR port/rolled`, or under a scope of your own.
[rolled.stet](rolled.stet) lists what it exports. It uses no files and no clock.

```stet
import json
import port/rolled { Ledger, Records, Yard }

// Returns the ledger to save.
fn rebill_json(records_json: [u8], ledger_json: [u8]) -> Text {
  checked = Yard(json.decode_strict<Records>(records_json))
  var books = Ledger.from_json(ledger_json)
  run = rolled.rebill(edit books, checked)
  for held in run.held_back { Console.print("{held.visit} is held back: {held.reason.text()}") }
  for document in run.issued { Console.print("{document.number}: {document.total()}") }
  books.to_json()
}
```

`rolled.rebill_visit(edit books, checked, id)` rebills one visit, or fails with `NoVisit`.
`rolled.Statement(checked, visit)` gives one visit's days and moves.
`rolled.accounts(books, checked, rolled.Payments.from_json(payments_json))` gives the accounts, and
a fourth argument names one company.

## Limits
### Delays and rolls
- If an overdue ship's delay is never recorded, the roll's cause pays for the wait.
- If an overdue ship's delay is announced in steps after a roll, a step counts only if the departure
  that it replaces was before the roll. Say that a container is rolled on the 15th, and its ship is
  later put back from the 10th to the 16th, and then to the 25th. Only the first step counts.
- A mistyped sailing change has to be taken out of the records. Correcting it by a second change can
  leave the line paying.
- After a roll with no ship, its cause pays until the next ship that's recorded.

### The date of the records
- An older export of the records with the same `as_of` undoes a newer ruling, until the newer export
  is rebilled again.
- An `as_of` that's wrong but not in the future is believed. The library believes any `as_of`.
- A document that's already dated years ahead stays in the ledger. Until that date its visit is held
  back, and the visit's open invoices are `queried`. The other visits are billed.

### Ids that are reused or mistyped
- A visit's id must never be used again. That's only caught if a line still stands under it, on an
  invoice that's dated before both the new visit's booking and its gate-in. Otherwise the earlier
  visit's invoices are credited.
- An invoice that has both its visit and its container wrong is billed again. So is a move that was
  invoiced under another visit before it was made.
- An invoice under a mistyped visit id holds back the real visit, but isn't itself `queried`, since
  its own visit isn't in the records. It's `current` or `overdue`, though it may well be wrong.

### Rebilling one visit
- A lump sum under a container's next visit may be for the earlier one too, so it can hold back
  `rebill --visit` for that one until it's been replaced.
- Two visits of one container whose lump sums hold each other back need a full rebill. So do two
  that have each other's days.

### The ledger
- A credit that's given by hand can't be kept. A ledger that credits part of a line is refused, and
  if a whole correct line is credited, the next rebill invoices it again.
- A ledger with two hard links becomes two ledgers at the first save, and a rebill through the other
  name then issues the same numbers again. A symbolic link is safe.

## What's proved, and what's only tested
What's proved holds for every input, while what's tested has only been tried on some. `stet prove`
checks the proofs, and `stet test --scripts` runs the tests. The proofs cover the calls that return.
None says that the program can't panic or run out of memory.

Except where they name the command, the proofs are about the answers that the library works out.
Reading the files, acting on `--visit` and `--company`, printing and saving are only tested. Saving
is tested under crashes, power cuts and two runs at once.

### Statements
These are proved of every statement that's made:
- It has each day of the stay once, and each is free, waived or charged to one party. It has each of
  the visit's moves once, at the tariff's price.
- Its tariff is the one that was in force at gate-in. A day's rate depends only on how far into the
  stay it is, and never falls.
- The shipper pays for the planned days that aren't free, and the precedence table decides the extra
  ones. Nobody pays for an extra day unless the latest ruling blames them for the roll or sailing
  change that added it, or for a hold that covers it.
- A shipper that was ready on time pays for no day that a ship's delay added, whatever the table
  says and whichever ship it was first booked on. Its own days cost it the rates that they'd have
  had without those days.
- Of the moves that name no delay, the first `receive` and the first `load` are the shipper's. Any
  other move is charged only to the cause of the delay that it names, or else to a party that
  answers for its day.

Those proofs start from the container's schedule: the rolls and sailing changes that it saw, and
whether it had been ready on time at each. It's proved that a container never counts as ready if its
papers weren't complete by the day that it left. The rest of reading the schedule from the records
is only tested. That includes which cutoffs count, which holds over one make a container late, and
that an overdue ship's delay counts however late it's announced. The tests are examples, and
generated stories of several containers that share ships. Each story's statements are compared with
those of a slow model, which is a second, simpler version of the rules.

Which of two rulings or moves on one day came later is only tested too. So is that a statement is
refused when a roll left the container with no ship and the records need the one that was offered,
that it's refused only when it has to be, and which reason is given if there are several.

### Rebilling
These are proved of both a full rebill and a run for one visit, from any ledger:
- Once a visit is rebilled, each company's invoices less its credit notes are exactly its days and
  moves on the statement, line for line.
- A visit gets no document if it's held back, isn't in the records, or was billed correctly already.
- No invoice is credited that's dated before both its visit's booking and its gate-in.
- A run only adds documents to the ledger, each dated `as_of`. A document's total is the sum of its
  lines, less their relief.
- The command changes a file only for a rebill that isn't a dry run. The ledger that it hands over
  to be saved has no new document dated more than a day after today in UTC, by the machine's clock.

These are proved of a full rebill:
- A visit isn't rebilled while one of its days is still invoiced under a visit that's held back or
  missing from the records. The same goes for a lump sum for its container, unless that was invoiced
  before both its booking and its gate-in.
- A visit is held back only for one of these reasons:
  - its statement is refused
  - a line stands under its id, on an invoice that's dated before both its booking and its gate-in
  - it has a document dated after `as_of`
  - something that may be its own is still invoiced under a visit that's held back or missing
  - a party owes more for it than fits in 63 bits of cents

These are proved of a run for one visit:
- It issues no document for any other visit, and reports no other.
- It fails, with the ledger unchanged, just when the id isn't in the records.
- It invoices no day that's still invoiced, for that container, under another visit.

These are checked on every run, which stops if one is broken:
- No two documents have the same number.
- A credit note cancels only lines that are invoiced and not yet credited.
- The records agree with each other, so that no two visits share a day of one container.

These are only tested, by examples and on generated histories with earlier invoices, revised records
and mixed-up ids:
- A move that's invoiced under another visit isn't billed again. Nor is a lump sum, by a run for one
  visit.
- An invoice for the wrong container is replaced, and lines that are still right are left alone.
- A visit with a line from before its booking and gate-in is held back, and the first such invoice
  is named.
- A second rebill issues nothing.
- A run for one visit issues what a full rebill would for it. It holds the visit back only if a full
  rebill would, or if it might bill again what's invoiced under another visit.
- A full rebill after that run leaves each company owing what a full rebill alone would have.
- Two ways of writing a container's number are taken for the same container. The proofs above take
  that comparison as given.

The serial numbers on documents, and just which runs are refused for their `as_of`, are only tested
too.

### Accounts
These are proved of the accounts that are returned:
- An account's balance is its payer's invoices and refunds less its credit notes and payments,
  through `as_of`. It equals the current, overdue and queried totals less the credit. No account has
  both something open and credit.
- An account has only its own payer's entries, so no other account's money settles its debts.
- The terminal has no account. Every other payer whose balance isn't zero has one, unless another
  company was asked for.

What's settled stays settled. It's proved that no single step of settling raises what's open on an
earlier entry. That a later `as_of` never shows more open on it is only tested, on generated
histories.

Which debt each cent settles is only tested, by examples and against a slow model. The order of
entries and accounts, due dates, statuses and just which payments are refused are only tested too,
by examples.

## Speed
A run holds the whole ledger in memory. Rebilling 50,000 containers takes about a second and 600 MB.
Rebilling one of them takes nearly as long, since the others are still checked.
Their accounts, with 100,000 payments, take up to a second and a half and 700 MB.
