// What each company owes once its payments are counted.
import time { Date }
import ./documents { Payer }
import ./entries { Entry }
import ./ledger { Ledger }
import ./money { Price, Total }
import ./payments { Mismatch, Payments, Terms }
import ./rebilling
import ./records { Name }
import ./settling
import ./yard { Yard }

pub type Status = current | overdue | queried

// What's still open on an invoice or a refund. `due` is none if it's after the year 9999.
pub data Debt { open: Price, due: Date?, status: Status }

pub data Row { entry: Entry, debt: Debt? }

pub data Account { payer: Payer, as_of: Date, rows: List<Row>, credit: Total }

// The sum of what's open and has this status.
pub fn Account.total(self, status: Status) -> Total {
  Total { cents: @rows.sum(row => i128(row.cents_open(status))) }
}

fn Row.cents_open(self, status: Status) -> Int {
  if @debt is some(debt) and debt.status == status { debt.open.units } else { 0 }
}

// It's below zero if the terminal owes the company.
pub fn Account.balance(self) -> Total {
  Total { cents: @rows.sum(row => i128(row.entry.change())) }
}

pub data NoAccount { company: Text }

pub NoAccount is Shown {
  fn text(self) -> Text { "there's no account for {@company}" }
}

// Each account that has entries through `as_of`, or just those of one company.
pub fn accounts(books: Ledger, yard: Yard, paid: Payments, company: Text? = none) -> List<Account>
    fails Mismatch | NoAccount {
  invoices = payments.invoices_in(books.documents)
  paid.check(invoices)

  as_of = yard.records.as_of
  doubts = Doubts(books, yard)
  by_payer = entries.through(as_of, books.documents, invoices, paid).group_by(entry => entry.payer)
  var found = List<Account>()
  for payer, listed in by_payer {
    if company is some(name) and payer.name != name { continue }
    found.push(Account(payer, listed, as_of, paid.terms, doubts))
  }

  if company is some(name) and found.is_empty() { fail NoAccount { company: name } }
  found.sort_by(account => (account.payer.name[..], account.payer.party == :shipper))
  found
}

fn Account.new(
  payer: Payer,
  listed: [Entry],
  as_of: Date,
  terms: Terms,
  doubts: Doubts,
) -> Account {
  settled = settling.settle(listed)
  var rows = List<Row>()
  for at, entry in listed {
    rows.push(Row { entry, debt: debt_on(entry, settled.open[at], as_of, terms, doubts) })
  }

  Account { payer, as_of, rows, credit: Total { cents: settled.credit } }
}

fn debt_on(entry: Entry, open: Price, as_of: Date, terms: Terms, doubts: Doubts) -> Debt? {
  if open == 0 { return none }

  status: Status = if doubts.cover(entry) {
    :queried
  } else if time.days_between(entry.date, as_of) > terms {
    :overdue
  } else {
    :current
  }

  Debt { open, due: entry.date.plus_days(terms), status }
}

// The visits that a rebill would hold back, and the invoices that it would credit.
data Doubts { visits: Set<Name>, invoices: Set<Name> }

fn Doubts.new(books: Ledger, yard: Yard) -> Doubts {
  var trial = copy books
  run = rebilling.rebill(edit trial, yard)
  Doubts {
    visits: Set.of(run.held_back.map(held => held.visit)),
    invoices: Set.of(run.issued.filter_map(document => document.credits)),
  }
}

fn Doubts.cover(self, entry: Entry) -> Bool {
  entry.kind is :invoice(visit) and (@visits.has(visit) or @invoices.has(entry.id))
}
