import ./samples { credit_note, invoice, lump_sum, march, payment, refund }

fn listing(as_of: Int, history: [Document], paid: Payments) -> List<Text> {
  through(march(as_of), history, payments.invoices_in(history), paid)
    .map(entry => "{entry.date.day} {entry.id} {entry.change()}")
}

const nothing_paid = Payments { terms: 30, payments: [] }

test "entries are in date order, and on one day documents, payments and refunds are as listed" {
  history = [
    invoice("Z", [lump_sum(1)], day: 5),
    invoice("Y", [lump_sum(2)], day: 5),
    invoice("X", [lump_sum(3)], day: 4),
  ]
  paid = Payments {
    terms: 30,
    payments: [payment("P9", 5, 4), payment("P8", 5, 5), payment("P7", 3, 6)],
    refunds: [refund("A2", 5, 7), refund("A1", 5, 8), refund("A0", 2, 9)],
  }

  expect listing(5, history, paid) == [
    "2 A0 900",
    "3 P7 -600",
    "4 X 300",
    "5 Z 100",
    "5 Y 200",
    "5 P9 -400",
    "5 P8 -500",
    "5 A2 700",
    "5 A1 800",
  ]
  expect listing(4, history, paid) == ["2 A0 900", "3 P7 -600", "4 X 300"]
}

test "a credit note dated before its invoice takes that date, and is left out with it" {
  later = invoice("A", [lump_sum(1)], day: 9)
  history = [later, credit_note("B", 2, later)]
  expect listing(9, history, nothing_paid) == ["9 A 100", "9 B -100"]
  expect listing(8, history, nothing_paid).is_empty()
}

test "the terminal has no entries" {
  own = invoice("A", [lump_sum(1)], day: 1, payer: Payer { party: :terminal, name: "T" })
  expect listing(9, [own, credit_note("B", 2, own)], nothing_paid).is_empty()
}
