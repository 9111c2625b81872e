// What each company owes once its payments are counted.
import time { Date }
import ./documents { Payer }
import ./entries { Entry }
import ./ledger { Ledger }
import ./money { Price, Total }
import ./payments { Mismatch, Payments, Terms }
import ./rebilling
import ./records { Name }
import ./settling
import ./yard { Yard }

pub type Status = current | overdue | queried

// What's still open on an invoice or a refund. `due` is none if it's after the year 9999.
pub data Debt { open: Price, due: Date?, status: Status }

pub data Row { entry: Entry, debt: Debt? }

pub data Account { payer: Payer, as_of: Date, rows: List<Row>, credit: Total }

// The sum of what's open and has this status.
pub fn Account.total(self, status: Status) -> Total {
  claim result.cents == @rows.sum(row => row.cents_open(status))

  Total { cents: @rows.sum(row => i128(row.cents_open(status))) }
}

fn Row.cents_open(self, status: Status) -> Int {
  if @debt is some(debt) and debt.status == status { debt.open.units } else { 0 }
}

// It's below zero if the terminal owes the company.
pub fn Account.balance(self) -> Total {
  claim result.cents == @net()

  Total { cents: @rows.sum(row => i128(row.entry.change())) }
}

pub spec fn Account.net(self) -> Int { @rows.sum(row => row.entry.change()) }

spec fn sum_of_totals(rows: [Row]) -> Int {
  rows.sum(row => row.cents_open(:current))
    + rows.sum(row => row.cents_open(:overdue))
    + rows.sum(row => row.cents_open(:queried))
}

// The totals add up to the balance, and there's no credit while anything is open.
pub spec fn Account.adds_up(self) -> Bool {
  @net() == sum_of_totals(@rows) - @credit.cents
    and @credit.cents >= 0
    and (@credit.cents == 0 or every row in @rows { row.debt is none })
}

pub spec fn Account.is_own(self) -> Bool {
  every row in @rows { row.entry.payer == @payer }
}

pub data NoAccount { company: Text }

pub NoAccount is Shown {
  fn text(self) -> Text { "there's no account for {@company}" }
}

// Each account that has entries through `as_of`, or just those of one company.
pub fn accounts(books: Ledger, yard: Yard, paid: Payments, company: Text? = none) -> List<Account>
    fails Mismatch | NoAccount {
  claim if succeeds {
    every account in result { account.adds_up() and account.is_own() }
  }

  // A balance is what its payer's documents, payments and refunds come to.
  claim if succeeds {
    every account in result {
      account.payer.party != :terminal and account.net() == owed(account.payer, books, yard, paid)
    }
  }

  // No company that owes anything, or is owed anything, is left out.
  claim if succeeds {
    every payer: Payer {
      if payer.party != :terminal
          and is_asked_for(payer, company)
          and owed(payer, books, yard, paid) != 0 {
        any account in result { account.payer == payer }
      }
    }
  }

  invoices = payments.invoices_in(books.documents)
  paid.check(invoices)

  as_of = yard.records.as_of
  listed = entries.through(as_of, books.documents, invoices, paid)
  found = by_payer(listed, company, as_of, paid.terms, Doubts(books, yard))
  if company is some(name) and found.is_empty() { fail NoAccount { company: name } }
  found
}

spec fn owed(payer: Payer, books: Ledger, yard: Yard, paid: Payments) -> Int {
  invoices = payments.invoices_in(books.documents)
  entries.owed(payer, yard.records.as_of, books.documents, invoices, paid)
}

spec fn is_asked_for(payer: Payer, company: Text?) -> Bool {
  company is none or company == payer.name
}

spec fn is_made_from(account: Account, listed: [Entry]) -> Bool {
  account.adds_up()
    and account.is_own()
    and account.net() == entries.owed_in(listed, account.payer)
    and any entry in listed { entry.payer == account.payer }
}

fn by_payer(
  listed: [Entry],
  company: Text?,
  as_of: Date,
  terms: Terms,
  doubts: Doubts,
) -> List<Account> {
  claim every account in result { is_made_from(account, listed) }
  claim every entry in listed {
    if is_asked_for(entry.payer, company) {
      any account in result { account.payer == entry.payer }
    }
  }

  groups = listed.group_by(entry => entry.payer)
  var found = List<Account>()
  for payer, own in groups {
    invariant every account in found { is_made_from(account, listed) }
    invariant every other, _ in groups {
      _rest.has(other)
        or not is_asked_for(other, company)
        or any account in found { account.payer == other }
    }

    if company is some(name) and payer.name != name { continue }
    prove own == listed.filter(entry => entry.payer == payer)
    prove own.sum(entry => entry.change()) == entries.owed_in(listed, payer)
    prove listed.has(own[0]) and own[0].payer == payer
    found.push(Account(payer, own, as_of, terms, doubts))
  }

  found.sort_by(account => (account.payer.name[..], account.payer.party == :shipper))
  found
}

fn Account.new(
  payer: Payer,
  listed: [Entry],
  as_of: Date,
  terms: Terms,
  doubts: Doubts,
) -> Account {
  proved require every entry in listed { entry.payer == payer }
  claim result.payer == payer and result.is_own()
  claim result.net() == listed.sum(entry => entry.change())
  claim result.adds_up()

  settled = settling.settle(listed)
  var rows = List<Row>()
  for at, entry in listed {
    invariant every row in rows {
      row.entry.payer == payer and (settled.credit == 0 or row.debt is none)
    }

    invariant rows.sum(row => row.entry.change()) == listed[..at].sum(each => each.change())
    invariant sum_of_totals(rows) == settling.cents_in(settled.open[..at])

    rows.push(Row { entry, debt: debt_on(entry, settled.open[at], as_of, terms, doubts) })
  }

  Account { payer, as_of, rows, credit: Total { cents: settled.credit } }
}

fn debt_on(entry: Entry, open: Price, as_of: Date, terms: Terms, doubts: Doubts) -> Debt? {
  claim if result is some(debt) { debt.open == open > 0 } else { open == 0 }

  if open == 0 { return none }

  status: Status = if doubts.cover(entry) {
    :queried
  } else if time.days_between(entry.date, as_of) > terms {
    :overdue
  } else {
    :current
  }

  Debt { open, due: entry.date.plus_days(terms), status }
}

// The visits that a rebill would hold back, and the invoices that it would credit.
data Doubts { visits: Set<Name>, invoices: Set<Name> }

fn Doubts.new(books: Ledger, yard: Yard) -> Doubts {
  var trial = copy books
  run = rebilling.rebill(edit trial, yard)
  Doubts {
    visits: Set.of(run.held_back.map(held => held.visit)),
    invoices: Set.of(run.issued.filter_map(document => document.credits)),
  }
}

fn Doubts.cover(self, entry: Entry) -> Bool {
  entry.kind is :invoice(visit) and (@visits.has(visit) or @invoices.has(entry.id))
}
