// Rule 5 from the payer's side. Two containers come and go, and are invoiced by another system and
// by this one, under ids that get mixed up and numbers that are written in several ways. The test
// knows what each line was really for.
import ./blame { Cause }
import ./documents { Document, Item, Line, Payer }
import ./ledger { Ledger }
import ./rebilling { HeldBack, Run }
import ./records { Hold, Move, Name, Records, Visit }
import ./samples { march, on_schedule, ruling }
import ./stories { Few, Ship }
import ./yard { Yard }

type VisitId = v1 | v2 | v3 | v4
type Container = c1 | c2
type Spelling = plain | capitals | spaced
type Days = Int where 1 <= it <= 10

// The container leaves with this ship, after so many days. It's inspected on the last of them.
// With no ruling on who caused that, the visit is held back.
data Entry {
  id: VisitId,
  container: Container,
  spelling: Spelling,
  ship: Ship,
  days: Days,
  inspection: Cause?,
}

type Entries = List<Entry> where it.size <= 4

type Form = lump_sum | itemized
type Step = invoice_elsewhere(Entry, Form) | rebill(Entries, free_days: Few)
type Steps = List<Step> where it.size <= 6

table Container.written(self, spelling: Spelling) -> Text {
  _ | :plain    => @name
  _ | :capitals => @name.upper_ascii()
  _ | :spaced   => @name.replace("c", "c- ")
}

fn container_named(number: Name) -> Container {
  Container.all.first_where(each => Spelling.all.any(spelling => each.written(spelling) == number))
    else panic("a history has no other containers")
}

fn Entry.visit(self) -> Visit {
  left = march(@ship.scheduled())
  gate_in = march(@ship.scheduled() - @days + 1)
  hold = Hold { id: "H {@id.name}", placed: left, released: left }
  Visit {
    ..on_schedule().visits[0],
    id: @id.name,
    container: @container.written(@spelling),
    sailing: @ship.id(),
    booked: gate_in,
    gate_in,
    left,
    holds: [hold],
    moves: [Move { id: "M {@ship.id()}", date: left, kind: :inspect, delay: hold.id }],
  }
}

// Leaves out each entry that would have the records refused.
fn records_of(entries: [Entry], free_days: Few) -> Records {
  var given = Records { ..on_schedule(), visits: [] }
  given.tariffs[0].free_days = free_days
  for entry in entries {
    var longer = Records { ..given, visits: given.visits + [entry.visit()] }
    if entry.inspection is some(cause) { longer.rulings.push(ruling("H {entry.id.name}", cause)) }
    _ = Yard(longer) catch _ { continue }
    given = longer
  }

  given
}

fn items_of(visit: Visit) -> List<Item> {
  days: List<Item> =
    visit.gate_in.through(visit.left else visit.gate_in).map(date => :storage(date))
  days + visit.moves.map(move => Item.move(move.id))
}

// What each lump sum was for, by its description.
type LumpSums = Map<Name, List<Item>>

// How often each container's days and moves are charged, to anybody and under any id.
type Times = Map<(Container, Item), Int>

fn times_charged(history: [Document], lump_sums: LumpSums) -> Times {
  var times = Times()
  for document in history {
    number = document.credits else document.number
    invoice = history.first_where(each => each.number == number) else panic("it credits an invoice")
    sign = if document.kind == :invoice { 1 } else { -1 }
    for line in document.lines {
      items: List<Item> = if line.item is :lump_sum(text) { lump_sums[text] } else { [line.item] }
      for item in items {
        times.get_or_insert((container_named(invoice.container), item), 0) += sign
      }
    }
  }

  times
}

test "whatever the ledger holds and however the ids were mixed up, nothing is billed twice" (
  steps: Steps,
) {
  var books = Ledger([]), lump_sums = LumpSums()
  for at, step in steps {
    match step {
      :invoice_elsewhere(entry, form) => {
        visit = entry.visit()
        number: Name = "X{at}"
        lump_sums[number] = items_of(visit)
        items: List<Item> = if form == :lump_sum { [:lump_sum(number)] } else { items_of(visit) }
        lines = items.map(item => Line { item, price: 10 })
        books.post(Document {
          ..samples.invoice(number, lines, entry.ship.scheduled(), visit.id),
          container: visit.container,
        })
      }
      :rebill(entries, free_days) => {
        checked = Yard(records_of(entries, free_days))
        check_one_by_one(books, checked, lump_sums)

        before = times_charged(books.documents, lump_sums)
        history = books.documents
        run = rebilling.rebill(edit books, checked)
        check_none_repeated(before, times_charged(books.documents, lump_sums))
        expect run.issued.all(document => run.held_back.all(held => held.visit != document.visit))
        expect rebilling.rebill(edit books, checked) == Run { held_back: run.held_back }
        check_reasons(run, history, checked.records)
      }
    }
  }
}

fn check_none_repeated(before: Times, after: Times) {
  for charged, times in after { expect 0 <= times <= max(before.get(charged) else 0, 1) }
}

// Rebills each visit by itself, in turn, and compares each run with a full rebill.
fn check_one_by_one(start: Ledger, checked: Yard, lump_sums: LumpSums) {
  var books = copy start
  for visit in checked.records.visits {
    before = times_charged(books.documents, lump_sums)
    var full_alone = copy books
    full = rebilling.rebill(edit full_alone, checked)
    run = rebilling.rebill_visit(edit books, checked, visit.id)
    check_none_repeated(before, times_charged(books.documents, lump_sums))
    check_part(run, full, visit)

    var full_after = copy books
    expect rebilling.rebill(edit full_after, checked).held_back == full.held_back
    expect owing(full_after.documents) == owing(full_alone.documents)
  }
}

// The run is the visit's part of the full one, unless it has to wait for another visit's credit.
fn check_part(run: Run, full: Run, visit: Visit) {
  held_back = full.held_back.filter(held => held.visit == visit.id)
  issued = full.issued.filter(document => document.visit == visit.id)
  if run.held_back == held_back {
    expect run.issued.map(unnumbered) == issued.map(unnumbered)
    return
  }

  [held] = run.held_back else panic("only the one visit is reported")
  :billed_elsewhere(other, item) = held.reason else panic("it has no other reason to wait")
  expect held.visit == visit.id and other != visit.id and run.issued.is_empty()
  expect issued.any(document => document.kind == :invoice)
  expect full.issued.any(
    document => document.kind == :credit_note
      and document.visit == other
      and container_named(document.container) == container_named(visit.container)
      and document.lines.any(line => line.item == item)
  )
}

fn unnumbered(document: Document) -> Document { Document { ..document, number: "-" } }

// Each company's invoices less its credit notes, in cents.
fn owing(history: [Document]) -> Map<Payer, Int> {
  var cents = Map<Payer, Int>()
  for document in history {
    sign = if document.kind == :invoice { 1 } else { -1 }
    cents.get_or_insert(document.payer, 0) += sign * document.total().units
  }

  cents
}

// The first invoice under the visit's id that's from before the visit, and isn't wholly credited.
fn first_from_before(visit: Visit, history: [Document]) -> Name? {
  history.first_where(invoice => {
    credited = history.filter(each => each.credits == invoice.number).sum(each => each.lines.size)
    invoice.kind == :invoice
      and invoice.visit == visit.id
      and invoice.date < visit.booked
      and invoice.date < visit.gate_in
      and credited < invoice.lines.size
  })?.number
}

// A visit whose id was used before is held back for that. If there's none, every delay has a ruling
// and every invoiced visit is in the records, nothing is held back.
fn check_reasons(run: Run, history: [Document], given: Records) {
  var reused = List<HeldBack>()
  for visit in given.visits {
    if first_from_before(visit, history) is some(invoice) {
      reused.push(HeldBack { visit: visit.id, reason: :billed_earlier(invoice) })
    }
  }

  expect run.held_back.filter(held => held.reason is :billed_earlier(_)) == reused

  is_complete = given.rulings.size == given.visits.size
    and history.all(document => given.visits.any(visit => visit.id == document.visit))
  if is_complete and reused.is_empty() { expect run.held_back.is_empty() }
}
