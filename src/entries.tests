import ./samples { credit_note, lump_invoice, march, payment, refund }

fn listing(as_of: Int, history: [Document], paid: Payments) -> List<Text> {
  through(march(as_of), history, payments.invoices_in(history), paid)
    .map(entry => "{entry.date.day} {entry.id} {entry.change()}")
}

const nothing_paid = Payments { terms: 30, payments: [] }

test "entries are in date order, and on one day documents, payments and refunds are as listed" {
  history = [
    lump_invoice("Z", 5, "V1", 1),
    lump_invoice("Y", 5, "V1", 2),
    lump_invoice("X", 4, "V1", 3),
  ]
  paid = Payments {
    terms: 30,
    payments: [payment("P9", 5, 4), payment("P8", 5, 5), payment("P7", 3, 6)],
    refunds: [refund("A2", 5, 7), refund("A1", 5, 8), refund("A0", 2, 9)],
  }

  expect listing(5, history, paid) == [
    "2 A0 900",
    "3 P7 -600",
    "4 X 300",
    "5 Z 100",
    "5 Y 200",
    "5 P9 -400",
    "5 P8 -500",
    "5 A2 700",
    "5 A1 800",
  ]
  expect listing(4, history, paid) == ["2 A0 900", "3 P7 -600", "4 X 300"]
}

test "a credit note dated before its invoice takes that date, and is left out with it" {
  invoice = lump_invoice("A", 9, "V1", 1)
  history = [invoice, credit_note("B", 2, invoice)]
  expect listing(9, history, nothing_paid) == ["9 A 100", "9 B -100"]
  expect listing(8, history, nothing_paid).is_empty()
}

test "the terminal has no entries" {
  own = Document { ..lump_invoice("A", 1, "V1", 1), payer: Payer { party: :terminal, name: "T" } }
  expect listing(9, [own, credit_note("B", 2, own)], nothing_paid).is_empty()
}
