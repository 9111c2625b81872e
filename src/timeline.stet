// Works out a container's delays from its schedule and its holds.
import time { DayNumber }
import ./blame { Cause, Delay, Party }
import ./records { Hold, Name, Visit }
import ./schedule { Schedule }
import ./storage { Stay }
import ./yard { Yard }

// This delay matters to the bill, and nobody has ruled on it yet.
pub data Unruled { delay: Text }

// The end of a delay that's still going on.
const open_ended = Int.max_value()

// A delay, before its ruling is looked up. It has no days if `last` is before `first`.
data Span { id: Name, first: Int, last: Int, is_ready_and_waiting: Bool }

spec fn Span.covers(self, day: Int) -> Bool { @first <= day <= @last }

// Each sailing change and each roll moves the day that the container is due to leave, and the days
// that it adds are its span. `planned` is the earliest day that the container was ever due to
// leave, so a later ship that it gave up can't hide the next one's delay.
data Waits { planned: DayNumber, spans: List<Span> }

fn Waits.new(schedule: Schedule) -> Waits {
  claim every day: DayNumber { (day > result.planned) == schedule.is_extra(day) }
  claim result.spans.size == schedule.notices.size
  claim every at, span in result.spans {
    span.id == schedule.notices[at].id
      and span.is_ready_and_waiting == schedule.notices[at].was_ready
  }

  claim every at, span in result.spans {
    every day: DayNumber { span.covers(day) == schedule.adds_day(at, day) }
  }

  var planned = schedule.booked, due: Int = schedule.booked, spans = List<Span>()
  for done, notice in schedule.notices {
    invariant spans.size == done
    invariant every day: DayNumber { (due < day) == schedule.was_due_before(done, day) }
    invariant every day: DayNumber {
      (planned < day) == any count in 0..=done { schedule.was_due_before(count, day) }
    }

    invariant every at, span in spans {
      every day: DayNumber { (span.first <= day) == schedule.was_due_before(at, day) }
    }

    invariant every at, span in spans {
      every day: DayNumber {
        (day <= span.last)
          == every count in at + 1..=done { not schedule.was_due_before(count, day) }
      }
    }

    first = if due == open_ended { open_ended } else { due + 1 }

    // The days that had already passed can't be given back, even if the new ship is overdue.
    due = if notice.departs is some(day) { max(day, min(due, notice.date)) } else { open_ended }
    planned = min(planned, due)
    for edit span in spans { span.last = min(span.last, due) }
    spans.push(Span { id: notice.id, first, last: due, is_ready_and_waiting: notice.was_ready })
  }

  Waits { planned, spans }
}

spec fn blames(spans: [Span], cause: Cause, day: Int, yard: Yard) -> Bool {
  any span in spans { span.covers(day) and yard.cause(span.id) == cause }
}

spec fn protects(spans: [Span], day: Int, yard: Yard) -> Bool {
  any span in spans {
    span.covers(day) and span.is_ready_and_waiting and yard.cause(span.id) != :shipper
  }
}

pub type Timeline {
  pub readonly schedule: Schedule,
  first: DayNumber,
  last: DayNumber,
  planned_departure: DayNumber,
  spans: List<Span>,
}

// The visit has to be one of the yard's.
pub fn Timeline.new(yard: Yard, visit: Visit) -> Timeline {
  claim every day: DayNumber {
    (day > result.planned_departure) == Schedule(yard, visit).is_extra(day)
  }

  claim every day: DayNumber {
    protects(result.spans, day, yard) == Schedule(yard, visit).waits_for_ship(yard, day)
  }

  claim every day: DayNumber {
    every cause: Cause {
      blames(result.spans, cause, day, yard)
        == has_cause(cause, day, Schedule(yard, visit), visit.holds, yard)
    }
  }

  schedule = Schedule(yard, visit)
  waits = Waits(schedule)
  holds = visit.holds.map(hold => Span {
    id: hold.id,
    first: hold.placed.day_number(),
    last: if hold.released is some(released) { released.day_number() } else { open_ended },
    is_ready_and_waiting: false,
  })

  prove every day: DayNumber {
    every cause: Cause {
      blames(holds, cause, day, yard)
        == any hold in visit.holds { is_held(hold, day) and yard.cause(hold.id) == cause }
    }
  }

  Timeline {
    schedule,
    first: visit.gate_in.day_number(),
    last: (visit.left else yard.records.as_of).day_number(),
    planned_departure: waits.planned,
    spans: waits.spans + holds,
  }
}

pub fn Timeline.has_delay(self, id: Str) -> Bool { @spans.any(span => span.id == id) }

// Only the delays that cover one of the container's extra days need a ruling.
pub fn Timeline.stay(self, yard: Yard) -> Stay {
  claim if succeeds {
    result.first == @first
      and result.last == @last
      and result.planned_departure == @planned_departure
  }

  claim if succeeds {
    every delay in result.delays {
      any span in @spans {
        span.first <= delay.first and delay.last <= span.last and yard.cause(span.id) == delay.cause
      }
    }
  }

  claim if succeeds {
    every day in max(@first, @planned_departure + 1)..=@last {
      result.is_protected(day) == protects(@spans, day, yard)
    }
  }

  claim if succeeds {
    every day in max(@first, @planned_departure + 1)..=@last {
      every cause: Cause {
        is_delayed(result, cause, day) == blames(@spans, cause, day, yard)
      }
    }
  }

  var delays = List<Delay>()
  for span in @spans {
    first = max(span.first, max(@first, @planned_departure + 1))
    last = min(span.last, @last)
    if first > last { continue }

    cause = yard.cause(span.id) else fail Unruled { delay: span.id }
    protects_shipper = span.is_ready_and_waiting and cause != :shipper
    delays.push(Delay { id: span.id, first, last, cause, protects_shipper })
  }

  Stay { first: @first, last: @last, planned_departure: @planned_departure, delays }
}

spec fn is_held(hold: Hold, day: Int) -> Bool {
  hold.placed.day_number() <= day
    and not (hold.released is some(released) and released.day_number() < day)
}

// A planned day is the shipper's. An extra one can only be the party's if it's ruled to have caused
// the notice that added that day, or a hold that covers it.
pub spec fn answers_for(
  party: Party,
  day: Int,
  schedule: Schedule,
  holds: [Hold],
  yard: Yard,
) -> Bool {
  if not schedule.is_extra(day) { return party == :shipper }
  any cause: Cause {
    cause.party() == party and has_cause(cause, day, schedule, holds, yard)
  }
}

// The notice that added this day, or a hold that covers it, is ruled to have this cause.
pub spec fn has_cause(
  cause: Cause,
  day: Int,
  schedule: Schedule,
  holds: [Hold],
  yard: Yard,
) -> Bool {
  (any at, notice in schedule.notices {
    schedule.adds_day(at, day) and yard.cause(notice.id) == cause
  }) or any hold in holds { is_held(hold, day) and yard.cause(hold.id) == cause }
}

// On each day the stay has just the delays that the schedule and the holds give it, so the
// precedence table sees every cause, and relief is for a ship's delay alone.
pub spec fn is_faithful(stay: Stay, schedule: Schedule, holds: [Hold], yard: Yard) -> Bool {
  every day in stay.first..=stay.last {
    (day > stay.planned_departure) == schedule.is_extra(day)
      and stay.is_protected(day) == schedule.waits_for_ship(yard, day)
      and every cause: Cause {
        day <= stay.planned_departure
          or is_delayed(stay, cause, day) == has_cause(cause, day, schedule, holds, yard)
      }
  }
}

spec fn is_delayed(stay: Stay, cause: Cause, day: Int) -> Bool {
  any delay in stay.delays { delay.first <= day <= delay.last and delay.cause == cause }
}
