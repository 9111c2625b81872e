# Rolled container charges

A library that rebills storage and handling when an export container misses its booked ship, and a
small command that drives it. It gives each extra day and move to whoever caused it, and issues the
credit notes and invoices that correct what was billed before.

The shipper pays for the planned days, which end with the earliest departure that the container was
ever due on. Each later day belongs to a delay: a sailing change, a roll or a customs hold. The
terminal's ruling says who caused that, and where delays overlap, the precedence table picks one. A
day that nobody caused is waived. NOTES.md has the finer rules, and the open questions.

## The command
Build it with `stet build`, and try it on a container that met a late ship, a hold and a roll:

    tmp/main statement examples/records.json
    cp examples/ledger.json tmp/ledger.json
    tmp/main rebill examples/records.json tmp/ledger.json --dry-run
    tmp/main rebill examples/records.json tmp/ledger.json
    tmp/main show tmp/ledger.json

`statement` lists who pays for each day and move, for every visit or for `--visit ID`. `rebill`
prints the new documents and adds them to the ledger, and `show` prints all that the ledger holds.

| Exit code | Meaning |
|-|-|
| 0 | Every visit was dealt with. |
| 1 | Some were held back, as for a missing ruling, and are listed on standard error. |
| 2 | The arguments, the records or the ledger were refused, or a file couldn't be read or saved. |
| 3 | The output was lost. Any new documents are in the ledger. |

[examples/records.json](examples/records.json) shows every field of the records, and
[src/records.stet](src/records.stet) says which may be left out. A ledger is a JSON list of
documents, and a new one is `[]`. Put what was invoiced already in it, under the visit's id, as
[examples/ledger.json](examples/ledger.json) does. A line's item is `{"storage": DATE}`,
`{"move": ID}` or `{"lump_sum": TEXT}`.

## The library
It's all of src/ but main.stet, and it uses no files and no clock.

```stet
import json
import ./ledger { Ledger }
import ./rebilling
import ./records { Records }
import ./yard { Yard }

// Returns the ledger to save.
fn rebill_json(records_json: [u8], ledger_json: [u8]) -> Text {
  checked = Yard(json.decode_strict<Records>(records_json))
  var books = Ledger.from_json(ledger_json)
  run = rebilling.rebill(edit books, checked)
  for held in run.held_back { Console.print("{held.visit} is held back: {held.reason.text()}") }
  for document in run.issued { Console.print("{document.number}: {document.total()}") }
  books.to_json()
}
```

`Statement(checked, visit)`, in src/statement.stet, gives one visit's days and moves.

## What's proved, and what's only tested
Proved, given a stay's dates, its tariff and its delays:
- Each day appears once, and is free, waived or charged to one party. Pricing fails only if an extra
  day has no delay.
- A day's rate depends only on how far into the stay it is, and never falls.
- The shipper pays for the planned days that aren't free, and the precedence table decides the extra
  ones. Nobody pays for an extra day unless they caused a delay that covers it.
- A shipper that was ready on time pays for no day of a ship's delay, whatever the table says. Its
  own days cost it what they would have without those days.
- A move that isn't routine is charged only to the cause of the delay that it names, or else to a
  party that answers for its day.

Working out those delays from the records, which includes who was ready on time, is only tested,
against a slow model on generated cases. So are the choice of tariff and of routine moves, by the
model or by examples.

Proved about billing:
- Each party's charges add up to its days and moves.
- The lines that are chosen to be credited and invoiced leave exactly what's due, and none is
  credited just to be invoiced again.
- A rebill only adds documents to a ledger, and no two have the same number. A dry run doesn't save.

Putting those lines into documents, and tracking which still stand, is only tested, on generated
series of revised records. Reading and printing are only tested too, and so is saving, under
crashes, power cuts and two runs at once. That the records agree with each other is checked on
every run.

A run holds the whole ledger in memory. Rebilling 50,000 containers takes about a second and 550 MB.
