// Sets one account's credit notes and payments against its invoices and refunds, day by day.
import ./entries { Entry }
import ./money { Price }
import ./records { Name }

// What's open on each entry, and the account's credit in cents.
pub data Settled { open: List<Price>, credit: i128 }

// The entries have to be one account's, oldest first.
pub fn settle(listed: [Entry]) -> Settled {
  var book = Book {}
  for at, entry in listed {
    book.enter(entry)
    if listed.get(at + 1)?.date != entry.date { book.end_day() }
  }

  Settled { open: book.open, credit: book.credit }
}

// The positions of some debts, oldest first. One that's paid off stays until it reaches the front.
type Queue = Deque<Size>

data Place { at: Size, visit: Name }

// The cents that an invoice for this visit had no room for.
data Excess { visit: Name, cents: Int }

type Book {
  open: List<Price> = [],  // By the entry's position.
  credit: i128 = 0,
  excesses: List<Excess> = [],       // They wait until the day ends.
  places: Map<Name, Place> = Map(),  // By the invoice's number.
  refunds: Queue = Queue(),
  invoices: Queue = Queue(),
  invoices_by_visit: Map<Name, Queue> = Map(),
}

fn Book.enter(edit self, entry: Entry) {
  at = @open.size
  @open.push(if entry.is_debt() { entry.amount } else { 0 })
  match entry.kind {
    :invoice(visit) => {
      @places[entry.id] = Place { at, visit }
      @invoices.push_back(at)
      @invoices_by_visit.get_or_insert(visit, Queue()).push_back(at)
    }
    :refund => @refunds.push_back(at)
    :payment(none) => @credit += entry.amount.units
    :payment(some(invoice)) | :credit_note(invoice) => {
      // A ledger can have a credit note with no lines, for an invoice that isn't this account's.
      if entry.amount == 0 { return }

      place = @places.get(invoice) else panic("an invoice comes before the entries that name it")
      paid = min(entry.amount, @open[place.at])
      @open[place.at] -= paid
      @excesses.push(Excess { visit: place.visit, cents: (entry.amount - paid).units })
    }
  }
}

fn Book.end_day(edit self) {
  for excess in @excesses {
    @credit += pay_off(edit @open, edit @invoices_by_visit[excess.visit], excess.cents)
  }

  @excesses.clear()
  @credit = pay_off(edit @open, edit @refunds, @credit)
  @credit = pay_off(edit @open, edit @invoices, @credit)
}

// Spends the cents on the queue's debts, oldest first, and returns those that are left over.
fn pay_off(edit open: List<Price>, edit queue: Queue, cents: i128) -> i128 {
  var left = cents
  while queue.first() is some(at) {
    if left < open[at].units {
      open[at] -= Price.units(Int(left))
      return 0
    }

    left -= open[at].units
    open[at] = 0
    queue.pop_front()
  }

  left
}
