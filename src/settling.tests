import ./documents { Document }
import ./money { Money }
import ./payments { Payment, Payments, Refund }
import ./samples { credit_note, invoice, lump_sum, march, payment, refund }

// Lists what's left open, and any credit.
fn outcome(history: [Document], take paid: List<Payment>, take refunds: List<Refund> = []) -> Text {
  all_paid = Payments { terms: 30, payments: paid, refunds }
  listed = entries.through(march(31), history, payments.invoices_in(history), all_paid)
  settled = settle(listed)
  var parts = List<Text>()
  for at, open in settled.open {
    if open > 0 { parts.push("{listed[at].id} {open}") }
  }

  if settled.credit != 0 { parts.push("credit {Money.units(Int(settled.credit))}") }
  parts.join(", ")
}

fn three_invoices() -> List<Document> {
  [
    invoice("A", [lump_sum(10)], day: 1),
    invoice("B", [lump_sum(10)], day: 2, visit: "V2"),
    invoice("C", [lump_sum(10)], day: 3, visit: "V2"),
  ]
}

test "a payment that names no invoice goes to the oldest, and the rest is credit" {
  expect outcome(three_invoices(), [payment("P", 5, 12.50)]) == "B 7.50, C 10.00"
  expect outcome(three_invoices(), [payment("P", 5, 30)]) == ""
  expect outcome(three_invoices(), [payment("P", 5, 30.01)]) == "credit 0.01"
}

test "a payment goes to the invoice that it names, then to that visit, and then to the oldest" {
  expect outcome(three_invoices(), [payment("P", 5, 4, "C")]) == "A 10.00, B 10.00, C 6.00"
  expect outcome(three_invoices(), [payment("P", 5, 14, "C")]) == "A 10.00, B 6.00"
  expect outcome(three_invoices(), [payment("P", 5, 24, "C")]) == "A 6.00"
}

test "a paid invoice's credit note settles its replacement on that day, but not on the next" {
  wrong = invoice("B", [lump_sum(10)], day: 2, visit: "V2")
  (day, expected) = each((9, "A 10.00"), (10, "C 10.00"))
  history = [
    invoice("A", [lump_sum(10)], day: 1),
    wrong,
    credit_note("N", 9, wrong),
    invoice("C", [lump_sum(10)], day: day, visit: "V2"),
  ]
  expect outcome(history, [payment("P", 3, 10, "B")]) == expected
}

test "an excess waits until the day's other payments have reached their own invoices" {
  history = three_invoices() + [invoice("D", [lump_sum(10)], day: 4, visit: "V2")]
  expect outcome(history, [payment("P", 5, 5), payment("Q", 5, 10, "A")])
    == "B 5.00, C 10.00, D 10.00"
  expect outcome(history, [payment("P", 5, 15, "D"), payment("Q", 5, 10, "B")]) == "A 10.00, C 5.00"
}

test "loose money goes to refunds before invoices, but an excess goes to its visit first" {
  refunds = [refund("R", 4, 10), refund("S", 5, 10)]
  expect outcome(three_invoices(), [payment("P", 5, 15)], refunds)
    == "A 10.00, B 10.00, C 10.00, S 5.00"
  expect outcome(three_invoices(), [payment("P", 5, 25, "C")], refunds)
    == "A 10.00, R 5.00, S 10.00"
}

test "earlier credit settles later debts, and a later refund reopens nothing" {
  history = [invoice("A", [lump_sum(10)], day: 5)]
  expect outcome(history, [payment("P", 1, 25)], [refund("R", 6, 10)]) == "credit 5.00"
  expect outcome(history, [payment("P", 1, 10)], [refund("R", 6, 10)]) == "R 10.00"
  expect outcome(history, [payment("P", 1, 10)], [refund("R", 5, 10)]) == "A 10.00"
}

test "a refund whose id is an invoice's number isn't taken for that invoice" {
  history = [invoice("A", [lump_sum(10)], day: 1)]
  expect outcome(history, [payment("P", 3, 10, "A")], [refund("A", 2, 7)]) == "A 7.00"
}

test "a credit note with no lines changes nothing, whatever it names" {
  only = invoice("A", [lump_sum(10)], day: 1)
  note = Document { ..credit_note("N", 2, only), credits: each("A", "N", "missing"), lines: [] }
  expect outcome([note, only], []) == "A 10.00"
}
