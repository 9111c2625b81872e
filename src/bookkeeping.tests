// Rules 8 to 10 of NOTES.md, and a slow model of the four steps of settling that it gives. A few
// companies are invoiced, credited, paid and refunded over a few days, listed in any date order.
import ./accounts { Account }
import ./documents { Document, Line, Payer }
import ./ledger { Ledger }
import ./money { Price }
import ./payments { Payment, Payments, Refund }
import ./records { Name, Records }
import ./samples { acme, credit_note, march, on_schedule, payment, refund }
import ./yard { Yard }

const last_day = 5

type Day = Int where 1 <= it <= last_day
type Cents = Int where 1 <= it <= 9
type Pick = Int where 0 <= it <= 7
type VisitId = v1 | v2

table Company | payer: Payer {
  shipper     | acme
  line        | Payer { party: :line, name: acme.name }
}

type Step =
  | invoice(Company, Day, VisitId, Cents, Cents)
  | credit(invoice: Pick, Day, is_second_line: Bool)
  | pay(invoice: Pick, Day, Cents, is_named: Bool)
  | pay_back(invoice: Pick, Day, Cents)

type Steps = List<Step> where it.size <= 24

data World { books: Ledger, paid: Payments }

fn World.new(steps: [Step]) -> World {
  var world = World { books: Ledger([]), paid: Payments { terms: 1, payments: [] } }
  for at, step in steps { world.add("{at}", step) }
  world
}

// A step is skipped if the ledger or the payments would be refused with it.
fn World.add(edit self, id: Name, step: Step) {
  invoices = @books.documents.filter(document => document.kind == :invoice)
  if invoices.is_empty() and step is not :invoice(_, _, _, _, _) { return }

  match step {
    :invoice(company, day, visit, first, second) => {
      lines = [first, second].map(cents => Line { item: :move("M"), price: Price.units(cents) })
      @books.post(samples.invoice(id, lines, day, visit.name, company.payer))
    }
    :credit(pick, day, is_second_line) => {
      invoice = invoices[pick % invoices.size]
      lines = [invoice.lines[Int(is_second_line)]]
      @books.post(Document { ..credit_note(id, day, invoice), lines }) catch _ {}
    }
    :pay(pick, day, cents, is_named) => {
      invoice = invoices[pick % invoices.size]
      named: Name? = if is_named { invoice.number } else { none }
      date = if is_named { max(day, invoice.date.day) } else { day }
      made = payment(id, date, Price.units(3 * cents), named)
      @paid.payments.push(Payment { ..made, payer: invoice.payer })
    }
    :pay_back(pick, day, cents) => {
      payer = invoices[pick % invoices.size].payer
      @paid.refunds.push(Refund { ..refund(id, day, Price.units(cents)), payer })
    }
  }
}

fn World.accounts_on(self, day: Int) -> List<Account> {
  given = Records { ..on_schedule(), as_of: march(day), visits: [] }
  accounts.accounts(@books, Yard(given), @paid)
}

// `visit` is none for a refund.
data Owed { id: Name, visit: Name?, cents: Int }

// Hands out the money a cent at a time, and returns what's left.
fn hand_out(edit debts: List<Owed>, cents: Int, is_wanted: fn(Owed) -> Bool) -> Int {
  for spent in 0..cents {
    at = debts.find_where(debt => debt.cents > 0 and is_wanted(debt)) else return cents - spent
    debts[at].cents -= 1
  }

  0
}

// The credit notes and payments that name an invoice and count on this day, with their cents.
fn World.named_money(self, payer: Payer, day: Int) -> List<(Name, Int)> {
  var named = List<(Name, Int)>()
  for invoice in @books.documents {
    if invoice.payer != payer { continue }

    for note in @books.documents {
      if note.credits == invoice.number and max(note.date, invoice.date) == march(day) {
        named.push((invoice.number, note.total().units))
      }
    }

    for made in @paid.payments {
      if made.invoice == invoice.number and made.date == march(day) {
        named.push((invoice.number, made.amount.units))
      }
    }
  }

  named
}

// What's open, oldest first, and the credit.
fn World.model(self, payer: Payer, as_of: Int) -> (List<(Name, Int)>, Int) {
  var debts = List<Owed>(), credit = 0
  for day in 1..=as_of {
    for document in @books.documents {
      if document.kind == :invoice and document.payer == payer and document.date == march(day) {
        debts.push(Owed {
          id: document.number,
          visit: document.visit,
          cents: document.total().units,
        })
      }
    }

    for back in @paid.refunds {
      if back.payer == payer and back.date == march(day) {
        debts.push(Owed { id: back.id, visit: none, cents: back.amount.units })
      }
    }

    var excess = Map<Name?, Int>()
    for (number, cents) in @named_money(payer, day) {
      visit = debts.first_where(debt => debt.id == number)?.visit
      excess.get_or_insert(copy visit, 0) += hand_out(edit debts, cents, debt => debt.id == number)
    }

    for visit, cents in excess {
      credit += hand_out(edit debts, cents, debt => debt.visit == visit)
    }

    for made in @paid.payments {
      if made.payer == payer and made.date == march(day) and made.invoice is none {
        credit += made.amount.units
      }
    }

    credit = hand_out(edit debts, credit, debt => debt.visit is none)
    credit = hand_out(edit debts, credit, debt => debt.visit is not none)
  }

  (debts.filter(debt => debt.cents > 0).map(debt => (debt.id, debt.cents)), credit)
}

fn open_on(account: Account) -> List<(Name, Int)> {
  account.rows.filter_map(row => row.debt.map(debt => (row.entry.id, debt.open.units)))
}

test "what's open and the credit are as the slow model says" (steps: Steps, as_of: Day) {
  world = World(steps)
  found = world.accounts_on(as_of)
  for company in Company.all {
    (open, credit) = world.model(company.payer, as_of)
    if found.first_where(each => each.payer == company.payer) is some(account) {
      expect open_on(account) == open and account.credit.cents == credit
    } else {
      expect open.is_empty() and credit == 0
    }
  }
}

test "every cent is counted once" (steps: Steps) {
  world = World(steps)
  for account in world.accounts_on(last_day) {
    documents = world.books.documents.filter(each => each.payer == account.payer)
    balance = documents.sum(each => each.total().units * if each.kind == :invoice { 1 } else { -1 })
      + world.paid.refunds
        .filter(each => each.payer == account.payer)
        .sum(each => each.amount.units)
      - world.paid.payments
        .filter(each => each.payer == account.payer)
        .sum(each => each.amount.units)
    open = account.total(:current).cents + account.total(:overdue).cents
    expect account.balance().cents == balance == open - account.credit.cents
    expect open == 0 or account.credit.cents == 0
  }
}

test "an account is the same without the other accounts' documents and money" (steps: Steps) {
  world = World(steps)
  for account in world.accounts_on(last_day) {
    var alone = World {
      books: Ledger(world.books.documents.filter(each => each.payer == account.payer)),
      paid: world.paid,
    }

    alone.paid.payments.retain(each => each.payer == account.payer)
    alone.paid.refunds.retain(each => each.payer == account.payer)
    expect alone.accounts_on(last_day) == [account]
  }
}

test "no later day raises what's open on an entry" (steps: Steps) {
  world = World(steps)
  var before = Map<Name, Price>()
  for day in 1..=last_day {
    for row in world.accounts_on(day).flat_map(account => account.rows) {
      open: Price = row.debt?.open else 0
      if before.get(row.entry.id) is some(earlier) { expect open <= earlier }
      before[row.entry.id] = open
    }
  }
}
