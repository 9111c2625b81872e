// Sets one account's credit notes and payments against its invoices and refunds, day by day.
import ./entries { Entry }
import ./money { Price }
import ./records { Name }

// What's open on each entry, and the account's credit in cents.
pub data Settled { open: List<Price>, credit: i128 }

// The entries have to be one account's, oldest first.
pub fn settle(listed: [Entry]) -> Settled {
  // Every cent is counted once.
  claim cents_in(result.open) - result.credit == listed.sum(entry => entry.change())
  claim result.credit >= 0
  claim result.credit == 0 or every open in result.open { open == 0 }

  // Only a debt is ever open, and never for more than its amount.
  claim result.open.size == listed.size
  claim every at, entry in listed { result.open[at].units <= max(entry.change(), 0) }

  var book = Book {}
  for at, entry in listed {
    invariant book.open.size == at
    invariant book.net() == listed[..at].sum(each => each.change())
    invariant every n in 0..at { book.open[n].units <= max(listed[n].change(), 0) }
    invariant at < listed.size or book.is_settled()

    book.enter(entry)
    if listed.get(at + 1)?.date != entry.date { book.end_day() }
  }

  Settled { open: book.open, credit: book.credit }
}

pub spec fn cents_in(open: [Price]) -> Int { open.sum(amount => amount.units) }

// The positions of some debts, oldest first. One that's paid off stays until it reaches the front.
type Queue = Deque<Size>

data Place { at: Size, visit: Name }

// The cents that an invoice for this visit had no room for.
data Excess { visit: Name, cents: Int } where cents >= 0

type Book {
  open: List<Price> = [],  // By the entry's position.
  credit: i128 = 0,
  excesses: List<Excess> = [],       // They wait until the day ends.
  places: Map<Name, Place> = Map(),  // By the invoice's number.
  refunds: Queue = Queue(),
  invoices: Queue = Queue(),
  invoices_by_visit: Map<Name, Queue> = Map(),
}
  claim @credit >= 0
  claim every at, open in @open { open == 0 or @refunds.has(at) or @invoices.has(at) }
  // What's settled stays settled.
  claim every method { is_no_higher(@open, old @open) }

spec fn is_no_higher(after: [Price], before: [Price]) -> Bool {
  after.size >= before.size and every at in 0..before.size { after[at] <= before[at] }
}

// What the account owes, in cents.
spec fn Book.net(self) -> Int {
  cents_in(@open) - @credit - @excesses.sum(excess => excess.cents)
}

// No money is waiting that could go to a debt.
spec fn Book.is_settled(self) -> Bool {
  @excesses.is_empty() and (@credit == 0 or every open in @open { open == 0 })
}

fn Book.enter(edit self, entry: Entry) {
  claim @net() == (old self).net() + entry.change()
  claim @open.size == old @open.size + 1
  claim @open[old @open.size].units <= max(entry.change(), 0)

  at = @open.size
  @open.push(if entry.is_debt() { entry.amount } else { 0 })
  match entry.kind {
    :invoice(visit) => {
      @places[entry.id] = Place { at, visit }
      @invoices.push_back(at)
      @invoices_by_visit.get_or_insert(visit, Queue()).push_back(at)
    }
    :refund => @refunds.push_back(at)
    :payment(none) => @credit += entry.amount.units
    :payment(some(invoice)) | :credit_note(invoice) => {
      // A ledger can have a credit note with no lines, for an invoice that isn't this account's.
      if entry.amount == 0 { return }

      place = @places.get(invoice) else panic("an invoice comes before the entries that name it")
      paid = min(entry.amount, @open[place.at])
      @open[place.at] -= paid
      @excesses.push(Excess { visit: place.visit, cents: (entry.amount - paid).units })
    }
  }
}

fn Book.end_day(edit self) {
  claim @net() == (old self).net() and @is_settled()
  claim @open.size == old @open.size

  for at, excess in @excesses {
    invariant cents_in(@open) - @credit - @excesses[at..].sum(each => each.cents)
      == (old self).net()

    @credit += pay_off(edit @open, edit @invoices_by_visit[excess.visit], excess.cents)
  }

  @excesses.clear()
  @credit = pay_off(edit @open, edit @refunds, @credit)
  @credit = pay_off(edit @open, edit @invoices, @credit)
}

// Spends the cents on the queue's debts, oldest first, and returns those that are left over.
fn pay_off(edit open: List<Price>, edit queue: Queue, cents: i128) -> i128 {
  require cents >= 0
  claim cents_in(open) - result == cents_in(old open) - cents
  claim open.size == old open.size and is_no_higher(open, old open)
  claim result >= 0 and (result == 0 or queue.is_empty())
  claim every n, amount in open { amount == 0 or queue.has(n) or not (old queue).has(n) }

  var left = cents
  while queue.first() is some(at) {
    // Each cent that's spent comes off a debt.
    invariant left >= 0 and cents_in(open) - left == cents_in(old open) - cents

    if left < open[at].units {
      open[at] -= Price.units(Int(left))
      return 0
    }

    left -= open[at].units
    open[at] = 0
    queue.pop_front()
  }

  left
}
