import ./samples { credit_note, invoice, march, storage_day }

fn credit(number: Name, credits: Name, take lines: List<Line>) -> Document {
  credit_note(number, 20, invoice(credits, lines))
}

test "a credit note cancels just the lines that it repeats" {
  books = Ledger([
    invoice("1", [storage_day(8), storage_day(9)]),
    invoice("2", [storage_day(9)]),
    credit("3", "1", [storage_day(9)]),
  ])
  expect books.billed("V1").map(billed => (billed.invoice, billed.charge.line))
    == [("1", storage_day(8)), ("2", storage_day(9))]
  expect books.billed("V2").is_empty()
}

test "a credit note can't give back what isn't standing" {
  history = [invoice("1", [storage_day(8), storage_day(9)]), credit("2", "1", [storage_day(9)])]
  note = each(
    credit("3", "1", [storage_day(9)]),
    credit("3", "1", [storage_day(8), storage_day(8)]),
    credit("3", "1", [Line { ..storage_day(8), price: 9 }]),
    credit("3", "2", [storage_day(9)]),
    credit("3", "9", [storage_day(8)]),
    Document { ..credit("3", "1", [storage_day(8)]), visit: "V2" },
    Document {
      ..credit("3", "1", [storage_day(8)]),
      payer: Payer { party: :line, name: "Acme Tea" },
    },
  )
  expect Ledger(history + [note]) fails Flaw.nothing_to_credit("3")
}

// Earlier versions wrote these after a container's number was corrected.
test "a credit note may name another container than its invoice did" {
  note = Document { ..credit("2", "1", [storage_day(8)]), container: "D" }
  expect Ledger([invoice("1", [storage_day(8)]), note]).billed("V1").is_empty()
}

test "a number can't be used twice" {
  expect Ledger([
    invoice("1", [storage_day(8)]),
    credit("1", "1", [storage_day(8)]),
  ]) fails :repeated_number("1")
}

test "each kind's numbers go on from its highest" {
  books = Ledger([invoice("INV-000417", []), invoice("INV-9", []), invoice("2027/5000", [])])
  expect books.next_number(:invoice) == "INV-000418"
  expect books.next_number(:credit_note) == "CN-000001"

  huge = Ledger([invoice("INV-{1 << 56}", []), invoice("INV-{(1 << 56) + 1}", [])])
  expect huge.next_number(:invoice) == "INV-{(1 << 56) + 2}"
}

test "a ledger reads back from its JSON" {
  lines = [
    Line { ..storage_day(8), relief: 2.50 },
    Line { item: :move("M1"), price: 35 },
    Line { item: :lump_sum("March \"storage\""), price: 400 },
  ]
  books = Ledger(each([], [invoice("1", lines), credit("2", "1", lines)]))
  expect Ledger.from_json(books.to_json()).documents == books.documents
}

test "a visit's last date is its latest, in whatever order its documents are listed" {
  books = Ledger([invoice("1", []), invoice("2", [], day: 19)])
  expect books.last_issued("V1") == march(20)
}

test "a field that saving would lose is refused" {
  noted =
    Ledger([invoice("1", [storage_day(8)])]).to_json().replace(`"kind"`, `"note":"paid","kind"`)
  expect Ledger.from_json(noted) fails json.Error { .. }
}
