// The money that companies have paid the terminal, and that it has paid back.
import json { Json }
import time { Date }
import ./documents { Document, Payer }
import ./money { Money }
import ./records { Name }

// How many days there are to pay in.
pub type Terms = Int where 0 <= it <= 365

pub type Amount = Money where it > 0, "must be above zero"

pub data Payment { id: Name, date: Date, amount: Amount, payer: Payer, invoice: Name? = none }

// Money that the terminal paid back to `payer`.
pub data Refund { id: Name, date: Date, amount: Amount, payer: Payer }

pub data Payments { terms: Terms, payments: List<Payment>, refunds: List<Refund> = [] }

pub Payments is Json

// `entry` is the id of the payment or refund that the error is in, if there is one.
pub data Unreadable { entry: Name?, error: json.Error }

pub Unreadable is Shown {
  fn text(self) -> Text {
    if @entry is some(id) { "{id}: {@error}" } else { "{@error}" }
  }
}

pub fn Payments.from_json(contents: [u8]) -> Payments fails Unreadable {
  json.decode_strict<Payments>(contents) catch error {
    fail Unreadable { entry: id_at(error.path, contents), error }
  }
}

// Finds the id of the entry that a path such as payments[2].amount leads into.
fn id_at(path: Str, contents: [u8]) -> Name? {
  (list, rest) = path.cut('[')
  index = try (try rest).cut(']').0.to_int()
  whole = json.parse_with(contents, json.Options { allow_duplicates: true }) catch _ { return none }
  Name.of(try whole.at(list).item(index).at("id").as_text())
}

// How the payment or refund with this id disagrees with the others, or with the ledger.
pub data Mismatch { entry: Name, problem: Problem }

pub table Problem | message: Str {
  repeated_id     | "its id is used twice"
  terminal        | "its payer is the terminal, which has no account"
  unknown_payer   | "its payer has no invoice in the ledger"
  unknown_invoice | "the invoice that it names isn't in the ledger"
  other_payer     | "the invoice that it names isn't its payer's"
  later_invoice   | "the invoice that it names is dated after it"
}

pub Mismatch is Shown {
  fn text(self) -> Text { "{@entry}: {@problem.message}" }
}

// A ledger's invoices, by number.
pub type Invoices = Map<Name, read Document>

pub fn invoices_in(history: [Document]) -> Invoices {
  claim every document in history { document.kind != :invoice or result.has(document.number) }
  claim every number, invoice in result {
    invoice.kind == :invoice and invoice.number == number and history.has(invoice)
  }

  var invoices = Invoices()
  for document in history {
    if document.kind == :invoice { invoices[document.number] = document }
  }

  invoices
}

pub fn Payments.check(self, invoices: Invoices) fails Mismatch {
  payers = Set.of(invoices.map((_, invoice) => invoice.payer))
  var ids = Set<Name>()
  for payment in @payments {
    check_entry(payment.id, payment.payer, edit ids, payers)
    if invoice_problem(payment, invoices) is some(problem) {
      fail Mismatch { entry: payment.id, problem }
    }
  }

  for refund in @refunds { check_entry(refund.id, refund.payer, edit ids, payers) }
}

fn check_entry(id: Name, payer: Payer, edit ids: Set<Name>, payers: Set<Payer>) {
  if ids.has(id) { fail Mismatch { entry: id, problem: :repeated_id } }
  if payer.party == :terminal { fail Mismatch { entry: id, problem: :terminal } }
  if not payers.has(payer) { fail Mismatch { entry: id, problem: :unknown_payer } }
  ids.add(id)
}

fn invoice_problem(payment: Payment, invoices: Invoices) -> Problem? {
  invoice = invoices.get(try payment.invoice) else return :unknown_invoice
  if invoice.payer != payment.payer { return :other_payer }
  if invoice.date > payment.date { :later_invoice } else { none }
}
