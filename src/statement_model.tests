// A slow model of a visit's statement. It reads the records afresh for each day, and uses only the
// library's types. It must never call the library, or one slip would change both.
import time { Date }
import ./blame { Cause }
import ./money { Money }
import ./records { Name, Records, Roll, SailingChange, Visit }
import ./samples { march }
import ./storage { Outcome }
import ./tariff { Tariff }

// Something that set the day on which the container was due to leave, or none if it had no ship.
pub data Promise { id: Text, date: Date, due: Date?, was_ready: Bool }

pub fn met_cutoff(given: Records, visit: Visit, cutoff: Date) -> Bool {
  if visit.left is some(left) and left < cutoff { return met_cutoff(given, visit, left) }
  visit.gate_in <= cutoff
    and (visit.ready is some(ready) and ready <= cutoff)
    and visit.holds
      .filter(hold => ruled(given, hold.id) == :shipper)
      .all(hold => hold.placed > cutoff or (hold.released else march(999)) <= cutoff)
}

// The first promise is the booking. A story lists its rolls in order of date.
pub fn promises(given: Records, visit: Visit) -> List<Promise> {
  bookings = [Roll { id: "booking", date: visit.booked, to: visit.sailing }] + visit.rolls

  // `undecided` is the first promise since the container last had a cutoff that it was held to.
  var found = List<Promise>(), was_ready = false, undecided = 0, was_held_to_cutoff = false
  for at, booking in bookings {
    if was_held_to_cutoff { undecided = found.size + 1 }
    was_held_to_cutoff = false
    sailing = given.sailings.first_where(sailing => sailing.id == booking.to) else {
      found.push(Promise { id: booking.id, date: booking.date, due: none, was_ready })
      continue
    }

    var due = sailing.departs, cutoff = sailing.cutoff, later = List<SailingChange>()
    in_order = sailing.changes.sorted_by(c => c.announced)
    for number, each_change in in_order {
      replaced = if number == 0 { sailing.departs } else { in_order[number - 1].departs }
      if each_change.announced < booking.date {
        due = each_change.departs
        cutoff = each_change.cutoff
      } else if bookings[at + 1..].all(next => each_change.announced <= next.date) {
        later.push(each_change)
      } else if replaced < bookings[at + 1].date {
        later.push(SailingChange { ..each_change, announced: bookings[at + 1].date })
      }
    }

    if due < booking.date { due = booking.date }
    found.push(Promise { id: booking.id, date: booking.date, due, was_ready })
    left = visit.left else march(999)
    counted = later.filter(c => not (c.cutoff > left and c.announced > left))
    if met_cutoff(given, visit, cutoff) or counted.any(c => met_cutoff(given, visit, c.cutoff)) {
      was_ready = true
    }

    for c in later {
      found.push(Promise { id: c.id, date: c.announced, due: c.departs, was_ready })
    }

    if was_ready {
      for edit promise in found[undecided..] { promise.was_ready = true }
    }

    was_held_to_cutoff = bookings.get(at + 1) is some(next)
      and (ruled(given, next.id) == :shipper
        or (cutoff < next.date and later.all(c => c.cutoff < next.date)))
  }

  found
}

pub fn ruled(given: Records, id: Str) -> Cause {
  given.rulings.first_where(each_ruling => each_ruling.delay == id)?.cause
    else panic("a story rules on every delay")
}

// The day is extra if the container was ever due to leave before it. The promise that's blamed is
// the one after which it never was again.
fn blamed_for(given: Records, visit: Visit, date: Date) -> (Bool, Promise?) {
  var is_extra = false, blamed: Promise? = none
  for at, promise in promises(given, visit) {
    if (promise.due else date) >= date {
      blamed = blamed else promise
    } else if at == 0 or promise.date < date {
      is_extra = true
      blamed = none
    }
  }

  (is_extra, blamed)
}

// The two rolls that hold the visit back, if the records need the ship that was offered.
pub fn unknown_offer(given: Records, visit: Visit) -> (Name, Name)? {
  for at, first in visit.rolls {
    for next in at + 1..visit.rolls.size {
      later = visit.rolls[next]
      is_in_doubt = visit.rolls[at..next].all(roll => roll.to is none)
        and ruled(given, later.id) != :nobody
        and ruled(given, later.id) != ruled(given, first.id)
        and visit.gate_in.through(visit.left else given.as_of).any(date => {
          (is_extra, blamed) = blamed_for(given, visit, date)
          date > later.date and is_extra and blamed?.id == first.id
        })

      if is_in_doubt { return (first.id, later.id) }
    }
  }

  none
}

// Who caused the container to be there that day, and whether it was ready and waiting for a ship.
fn cause_on(given: Records, visit: Visit, date: Date) -> (Cause, Bool) {
  (is_extra, blamed) = blamed_for(given, visit, date)
  if not is_extra { return (:shipper, false) }

  var causes = visit.holds
    .filter(hold => hold.placed <= date <= (hold.released else date))
    .map(hold => ruled(given, hold.id))
  var is_protected = false
  if blamed is some(promise) {
    causes.push(ruled(given, promise.id))
    is_protected = promise.was_ready and ruled(given, promise.id) != :shipper
  }

  for cause in given.precedence {
    if causes.has(cause) and not (is_protected and cause == :shipper) {
      return (cause, is_protected)
    }
  }

  fail NoCause { date }
}

pub data NoCause { date: Date }

table outcome_for(cause: Cause) -> Outcome {
  :shipper  => :charged(:shipper)
  :line     => :charged(:line)
  :terminal => :charged(:terminal)
  :nobody   => :waived
}

fn tariff_for(given: Records, visit: Visit) -> Tariff {
  for date in march(1).through(visit.gate_in).reversed() {
    for terms in given.tariffs {
      if terms.from == date and terms.container_type == visit.container_type { return terms }
    }
  }

  panic("a story has a tariff for each visit")
}

fn rate_on(terms: Tariff, days_past_free: Int) -> Money {
  var rate: Money = 0
  for tier in terms.scale {
    if tier.from_day <= days_past_free { rate = tier.rate }
  }

  rate
}

// For each day and then each move: its date, its outcome, its price and the relief on it.
pub fn rows(given: Records, visit: Visit) -> List<(Date, Outcome, Money, Money)> {
  terms = tariff_for(given, visit)
  var rows = List<(Date, Outcome, Money, Money)>()
  var clock = -terms.free_days, clock_without_ship_delays = clock
  for date in visit.gate_in.through(visit.left else given.as_of) {
    (cause, is_protected) = cause_on(given, visit, date)
    clock += 1
    if not is_protected { clock_without_ship_delays += 1 }
    rate = rate_on(terms, clock)
    relief: Money = if cause == :shipper {
      rate - rate_on(terms, clock_without_ship_delays)
    } else {
      0
    }

    rows.push((date, if clock <= 0 { :free } else { outcome_for(cause) }, rate, relief))
  }

  for at, move in visit.moves {
    is_repeat = visit.moves[..at].any(other => other.kind == move.kind and other.delay is none)
    cause: Cause = if move.delay is some(id) {
      ruled(given, id)
    } else if move.kind is :receive | :load and not is_repeat {
      :shipper
    } else {
      cause_on(given, visit, move.date).0
    }

    price: Money = match move.kind {
      :receive => terms.moves.receive
      :load => terms.moves.load
      :shift => terms.moves.shift
      :inspect => terms.moves.inspect
    }

    rows.push((move.date, outcome_for(cause), price, 0))
  }

  rows
}
