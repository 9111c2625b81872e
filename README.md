# Rolled container charges

A library that rebills storage and handling when an export container misses its booked ship, and a
small command that drives it. It gives each extra day and move to whoever caused it, and issues the
credit notes and invoices that correct what was billed before. Given the payments, it also says what
each company still owes.

The shipper pays for the planned days, which end with the earliest departure that the container was
ever due on. Each later day belongs to a delay: a sailing change, a roll or a customs hold. The
terminal's ruling says who caused that, and where delays overlap, the precedence table picks one. A
day that nobody caused is waived. NOTES.md has the finer rules.

## The command
Build it with `stet build`, and try it on a container that met a late ship, a hold and a roll:

    tmp/main statement examples/records.json
    cp examples/ledger.json tmp/ledger.json
    tmp/main rebill examples/records.json tmp/ledger.json --dry-run
    tmp/main rebill examples/records.json tmp/ledger.json --visit V1
    tmp/main rebill examples/records.json tmp/ledger.json
    tmp/main show tmp/ledger.json

`statement` lists who pays for each day and move, for every visit or for `--visit ID`. `rebill`
prints the new documents and adds them to the ledger, and `show` prints all that the ledger holds.

`rebill --visit ID` does just that visit's part of a full rebill, with or without `--dry-run`, and
reports no other visit. It still checks all of the records and the ledger, and refuses an ID that
isn't in the records. If it would invoice something that may still stand under another visit, it
holds the visit back and names the other. Rebill that one first, or run a full rebill.

Every command refuses a second `--visit` or `--company`.

`rebill` refuses records whose `as_of` is more than one day after today's date in UTC. `statement`
and `rebill --dry-run` take any date, so they can show what a longer wait would cost.

`account` shows what each company owes on `as_of`, once its payments are counted, or with
`--company NAME` what one does. It changes no file and takes any date. After the rebills above,

    tmp/main account examples/records.json tmp/ledger.json examples/payments.json --company 'Acme Tea'

shows that the shipper had overpaid, and has been refunded part of that:

    Account of Acme Tea (shipper) on 2024-03-18
    date        entry                  container     amount  open  due  status
    2024-03-15  invoice INV-000417     MSKU1234565   335.00
    2024-03-16  payment P1                          -335.00
    2024-03-18  credit note CN-000001  MSKU1234565  -165.00
    2024-03-18  invoice INV-000418     MSKU1234565    20.00
    2024-03-18  refund R1                            100.00
    current      0.00
    overdue      0.00
    queried      0.00
    in credit   45.00
    balance    -45.00

What's still open is `current` until it's due, and then `overdue`. An invoice is `queried` instead
if a full rebill would credit any of it or hold back its visit.
[examples/payments.json](examples/payments.json) shows every field of the payments. `terms` is the
number of days to pay in, and only `invoice` and `refunds` may be left out.

| Exit code | Meaning |
|-|-|
| 0 | Every visit that was asked for was dealt with, or the accounts were printed. |
| 1 | Some were held back, as for a missing ruling, and are listed on standard error. |
| 2 | The arguments or a file's contents were refused, or a file couldn't be read or saved. |
| 3 | The output was lost. Any new documents are in the ledger. |

[examples/records.json](examples/records.json) shows every field of the records, and
[src/records.stet](src/records.stet) says which may be left out. A ledger is a JSON list of
documents, and a new one is `[]`. Put what was invoiced already in it, under the visit's id, as
[examples/ledger.json](examples/ledger.json) does. A line's item is `{"storage": DATE}`,
`{"move": ID}` or `{"lump_sum": TEXT}`. A visit that may be invoiced under another id is held back
until that id is corrected, or that other visit can be rebilled too.

## The library
Add this folder to your project with `stet add DIR port/rolled`, or under a scope of your own.
[rolled.stet](rolled.stet) lists what it exports. It uses no files and no clock.

```stet
import json
import port/rolled { Ledger, Records, Yard }

// Returns the ledger to save.
fn rebill_json(records_json: [u8], ledger_json: [u8]) -> Text {
  checked = Yard(json.decode_strict<Records>(records_json))
  var books = Ledger.from_json(ledger_json)
  run = rolled.rebill(edit books, checked)
  for held in run.held_back { Console.print("{held.visit} is held back: {held.reason.text()}") }
  for document in run.issued { Console.print("{document.number}: {document.total()}") }
  books.to_json()
}
```

`rolled.rebill_visit(edit books, checked, id)` rebills one visit, or fails with `NoVisit`.
`rolled.Statement(checked, visit)` gives one visit's days and moves.
`rolled.accounts(books, checked, rolled.Payments.from_json(payments_json))` gives the accounts, and
a fourth argument names one company.

## Limits
- If an overdue ship's delay is never recorded, the roll's cause pays for the wait.
- After a roll with no ship, its cause pays until the next ship that's recorded.
- A visit's id must never be used again. That's only caught if a line still stands under it, on an
  invoice that's dated before both the new visit's booking and its gate-in. Otherwise the earlier
  visit's invoices are credited.
- A lump sum under a container's next visit may be for the earlier one too, so it can hold back
  `rebill --visit` for that one until it's been replaced.
- Two visits of one container whose lump sums hold each other back need a full rebill. So do two
  that have each other's days.
- An invoice that has both its visit and its container wrong is billed again. So is a move that was
  invoiced under another visit before it was made.
- An `as_of` that's wrong but not in the future is believed, as is any `as_of` by the library.
- A document that's already dated years ahead stays in the ledger, and its visit stays held back
  until that date. The other visits are billed. The visit's open invoices are `queried` until then.
- An invoice under a mistyped visit id holds back the real visit, but isn't itself `queried`, since
  its own visit isn't in the records. It's `current` or `overdue`, though it may well be wrong.

## What's proved, and what's only tested
The proofs cover the calls that return. None says that the program can't panic or run out of memory.

Except where they name the command, they're about the answers that the library works out. Reading
the files, acting on `--visit` and `--company`, printing and saving are only tested. Saving is
tested under crashes, power cuts and two runs at once.

### Statements
Proved of every statement that's made:
- It has each day of the stay once, and each is free, waived or charged to one party. It has each of
  the visit's moves once, at the tariff's price.
- Its tariff is the one that was in force at gate-in. A day's rate depends only on how far into the
  stay it is, and never falls.
- The shipper pays for the planned days that aren't free, and the precedence table decides the extra
  ones. Nobody pays for an extra day unless the latest ruling blames them for the roll or sailing
  change that added it, or for a hold that covers it.
- A shipper that was ready on time pays for no day that a ship's delay added, whatever the table
  says and whichever ship it was first booked on. Its own days cost it the rates that they'd have
  had without those days.
- Of the moves that name no delay, the first `receive` and the first `load` are the shipper's. Any
  other move is charged only to the cause of the delay that it names, or else to a party that
  answers for its day.

Those proofs start from the container's schedule: the rolls and sailing changes that it saw, and
whether it had been ready on time at each. It's proved that a container never counts as ready if its
papers weren't complete by the day that it left. The rest of reading the schedule from the records
is only tested, by examples and against a slow model, on generated stories of several containers
that share ships. That includes which cutoffs count, which holds over one make a container late, and
that an overdue ship's delay counts however late it's announced.

Which of two rulings or moves on one day came later is only tested too. So is that a statement is
refused when it needs the ship that was offered, and that it's refused only when it has to be.

### Rebilling
Proved of both a full rebill and a run for one visit, from any ledger:
- Once a visit is rebilled, each company's invoices less its credit notes are exactly its days and
  moves on the statement, line for line.
- A visit gets no document if it's held back, isn't in the records, or was billed correctly already.
- No invoice is credited that's dated before both its visit's booking and its gate-in.
- A run only adds documents to the ledger, each dated `as_of`. A document's total is the sum of its
  lines, less their relief.
- The command changes a file only for a rebill that isn't a dry run. The ledger that it hands over
  to be saved has no new document dated more than a day after today in UTC, by the machine's clock.

Proved of a full rebill:
- A visit isn't rebilled while one of its days is still invoiced under a visit that's held back or
  missing from the records. The same goes for a lump sum for its container, unless that was invoiced
  before both its booking and its gate-in.
- A visit is held back only for one of these reasons:
  - its statement is refused
  - a line stands under its id, on an invoice that's dated before both its booking and its gate-in
  - it has a document dated after `as_of`
  - something that may be its own is still invoiced under a visit that's held back or missing
  - a party owes more for it than fits in 63 bits of cents

Proved of a run for one visit:
- It issues no document for any other visit, and reports no other.
- It fails, with the ledger unchanged, just when the id isn't in the records.
- It invoices no day that's still invoiced, for that container, under another visit.

These are checked on every run, which stops if one is broken:
- No two documents have the same number.
- A credit note cancels only lines that are invoiced and not yet credited.
- The records agree with each other, so that no two visits share a day of one container.

These are only tested, by examples and on generated histories with earlier invoices, revised records
and mixed-up ids:
- A move that's invoiced under another visit isn't billed again. Nor is a lump sum, by a run for one
  visit.
- An invoice for the wrong container is replaced, and lines that are still right are left alone.
- A visit with a line from before its booking and gate-in is held back, and the first such invoice
  is named.
- A second rebill issues nothing.
- A run for one visit issues what a full rebill would for it. It holds the visit back only if a full
  rebill would, or if it might bill again what's invoiced under another visit.
- A full rebill after that run leaves each company owing what a full rebill alone would have.
- Two ways of writing a container's number are taken for the same container. The proofs above take
  that comparison as given.

The serial numbers on documents, and just which runs are refused for their `as_of`, are only tested
too.

### Accounts
Proved of the accounts that are returned:
- An account's balance is its payer's invoices and refunds less its credit notes and payments,
  through `as_of`. It equals the current, overdue and queried totals less the credit. No account has
  both something open and credit.
- An account has only its own payer's entries, so no other account's money settles its debts.
- The terminal has no account. Every other payer whose balance isn't zero has one, unless another
  company was asked for.

What's settled stays settled. It's proved that no single step of settling raises what's open on an
earlier entry. That a later `as_of` never shows more open on it is only tested, on generated
histories.

Which debt each cent settles is only tested, by examples and against a slow model. The order of
entries and accounts, due dates, statuses and just which payments are refused are only tested too,
by examples.

## Speed
A run holds the whole ledger in memory. Rebilling 50,000 containers takes about a second and 600 MB.
Rebilling one of them takes nearly as long, since the others are still checked.
Their accounts, with 100,000 payments, take up to a second and a half and 700 MB.
