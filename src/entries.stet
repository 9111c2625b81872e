// Puts documents, payments and refunds in the one order that accounts list and settle them in.
import time { Date }
import ./documents { Document, Payer }
import ./money { Price }
import ./payments { Invoices, Payment, Payments, Refund }
import ./records { Name }

pub type EntryKind =
  | invoice(visit: Name)
  | credit_note(invoice: Name)
  | payment(invoice: Name?)
  | refund

// `id` is a document's number, or the id of a payment or a refund. Those two may be the same.
pub data Entry {
  payer: Payer,
  date: Date,
  kind: EntryKind,
  id: Name,
  amount: Price,
  container: Name? = none,
}

pub fn Entry.is_debt(self) -> Bool { @kind is :invoice(_) | :refund }

// How many cents it adds to what the payer owes.
pub fn Entry.change(self) -> Int {
  if @is_debt() { @amount.units } else { -@amount.units }
}

pub spec fn owed_in(listed: [Entry], payer: Payer) -> Int {
  listed.sum(entry => if entry.payer == payer { entry.change() } else { 0 })
}

// A payer's invoices and refunds less its credit notes and payments, through `as_of`, in cents.
pub spec fn owed(
  payer: Payer,
  as_of: Date,
  history: [Document],
  invoices: Invoices,
  paid: Payments,
) -> Int {
  history.sum(document => billed(document, payer, as_of, invoices))
    + refunded_to(payer, as_of, paid.refunds)
    - paid_by(payer, as_of, paid.payments)
}

spec fn paid_by(payer: Payer, as_of: Date, made: [Payment]) -> Int {
  made.sum(each => if each.payer == payer and each.date <= as_of { each.amount.units } else { 0 })
}

spec fn refunded_to(payer: Payer, as_of: Date, made: [Refund]) -> Int {
  made.sum(each => if each.payer == payer and each.date <= as_of { each.amount.units } else { 0 })
}

// A credit note only counts once its invoice does.
spec fn billed(document: Document, payer: Payer, as_of: Date, invoices: Invoices) -> Int {
  if document.payer != payer or document.date > as_of { return 0 }

  cents = document.lines.sum(line => line.cents())
  number = document.credits else return cents
  if invoices.get(number) is some(invoice) and invoice.date > as_of { 0 } else { -cents }
}

// Every account's entries through `as_of`, oldest first.
pub fn through(
  as_of: Date,
  history: [Document],
  invoices: Invoices,
  paid: Payments,
) -> List<Entry> {
  claim every entry in result { entry.date <= as_of and entry.payer.party != :terminal }
  claim every at in 1..result.size { result[at - 1].date <= result[at].date }
  claim every payer: Payer {
    payer.party == :terminal
      or owed_in(result, payer) == owed(payer, as_of, history, invoices, paid)
  }

  issued = history.map(document => document_entry(document, invoices))
  received = paid.payments.map(payment_entry)
  returned = paid.refunds.map(refund_entry)

  // Each of the three lists makes up one term of `owed`.
  prove every payer: Payer {
    issued.sum(entry => share(entry, payer, as_of))
      == history.sum(document => billed(document, payer, as_of, invoices))
  }

  prove every payer: Payer {
    received.sum(entry => share(entry, payer, as_of)) == -paid_by(payer, as_of, paid.payments)
  }

  oldest_first(issued + received + returned, as_of)
}

spec fn share(entry: Entry, payer: Payer, as_of: Date) -> Int {
  if entry.payer == payer and entry.date <= as_of { entry.change() } else { 0 }
}

fn oldest_first(take all: List<Entry>, as_of: Date) -> List<Entry> {
  claim every entry in result { entry.date <= as_of and entry.payer.party != :terminal }
  claim every at in 1..result.size { result[at - 1].date <= result[at].date }
  claim every payer: Payer {
    payer.party == :terminal
      or owed_in(result, payer) == (old all).sum(entry => share(entry, payer, as_of))
  }

  var listed = all
  listed.retain(entry => entry.date <= as_of and entry.payer.party != :terminal)

  // The sort is stable, so each day keeps its documents first, then its payments, then its refunds.
  listed.sort_by(entry => entry.date)
  listed
}

fn payment_entry(payment: Payment) -> Entry {
  Payment { id, date, amount, payer, invoice } = payment
  Entry { payer, date, kind: :payment(invoice), id, amount }
}

fn refund_entry(refund: Refund) -> Entry {
  Refund { id, date, amount, payer } = refund
  Entry { payer, date, kind: :refund, id, amount }
}

fn document_entry(document: Document, invoices: Invoices) -> Entry {
  claim every payer: Payer {
    every as_of: Date {
      share(result, payer, as_of) == billed(document, payer, as_of, invoices)
    }
  }

  Entry {
    payer: document.payer,
    date: entry_date(document, invoices),
    kind: if document.credits is some(number) {
      :credit_note(number)
    } else {
      :invoice(document.visit)
    },
    id: document.number,
    amount: document.total(),
    container: document.container,
  }
}

// A credit note is never entered before its invoice. One with no lines may name any number.
fn entry_date(document: Document, invoices: Invoices) -> Date {
  number = document.credits else return document.date
  invoice = invoices.get(number) else return document.date
  max(document.date, invoice.date)
}
