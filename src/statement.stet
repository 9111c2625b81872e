// The statement of one visit: each of its days and moves, and who pays for it.
import time { Date }
import ./blame { Delay }
import ./handling { PricedMove }
import ./records { Visit }
import ./schedule { Schedule }
import ./storage { Day, Stay, Unexplained }
import ./timeline { Timeline, Unruled }
import ./yard { Yard }

pub data Statement { days: List<Day>, moves: List<PricedMove> }

// Why a visit can't be billed until the terminal has added to its records, or corrected them.
pub type Undecided =
  | unruled(delay: Text)
  | unexplained(Date)
  | foreign_delay(move: Text, delay: Text)
  | unknown_offer(first_roll: Text, later_roll: Text)

pub Undecided is Shown {
  fn text(self) -> Text {
    match self {
      :unruled(delay) => "there's no ruling on {delay}"
      :unexplained(date) => "no delay explains why it was still in the yard on {date}"
      :foreign_delay(move, delay) => "the move {move} names {delay}, which isn't one of its delays"
      :unknown_offer(first, later) =>
        "{first} left it with no ship, and {later} is blamed on another party."
          + " Add a roll to the ship that was offered, or give both one cause"
    }
  }
}

// The visit has to be one of the yard's. If there are several reasons to refuse its statement, the
// first that's found is given, so the order of the steps matters.
pub fn Statement.new(yard: Yard, visit: Visit) -> Statement fails Undecided {
  // It has each day from the visit's gate-in until it left, at the rate of the visit's tariff for
  // that day of the stay.
  claim if succeeds {
    result.days.size
      == (visit.left else yard.records.as_of).day_number() - visit.gate_in.day_number() + 1
  }

  claim if succeeds {
    every at, day in result.days {
      day.date.day_number() == visit.gate_in.day_number() + at
        and day.rate == yard.tariff(visit).daily_rate(at + 1)
        and (day.outcome == :free) == (at < yard.tariff(visit).free_days)
    }
  }

  // It has each of the visit's moves once, at that tariff's price.
  claim if succeeds {
    is_permutation(result.moves.map(priced => priced.move), visit.moves)
  }

  claim if succeeds {
    every priced in result.moves {
      priced.price == yard.tariff(visit).move_price(priced.move.kind)
    }
  }

  // Who pays is decided from this visit's delays, by the terminal's precedence table.
  claim if succeeds {
    own = Timeline(yard, visit).stay(yard)
    result.days == storage.price_days(own, yard.tariff(visit), yard.records.precedence)
      and result.moves == handling.price_moves(visit.moves, own, yard.tariff(visit), yard)
  }

  claim if succeeds {
    timeline.is_faithful(Timeline(yard, visit).stay(yard), Schedule(yard, visit), visit.holds, yard)
  }

  // Nobody pays for a day that they didn't cause.
  claim if succeeds {
    every day in result.days {
      if day.outcome is :charged(party) {
        timeline.answers_for(party, day.date.day_number(), Schedule(yard, visit), visit.holds, yard)
      }
    }
  }

  // A ready shipper pays for no day of a ship's delay, whichever ship it was first booked on.
  claim if succeeds {
    every day in result.days {
      if Schedule(yard, visit).waits_for_ship(yard, day.date.day_number()) {
        day.outcome != :charged(:shipper)
      }
    }
  }

  history = Timeline(yard, visit)
  for move in visit.moves {
    if move.delay is some(id) and not history.has_delay(id) {
      fail Undecided.foreign_delay(move.id, id)
    }
  }

  tariff = yard.tariff(visit)
  stay = history.stay(yard) catch unruled { fail Undecided.unruled(unruled.delay) }
  statement = {
    days = storage.price_days(stay, tariff, yard.records.precedence)
    Statement { days, moves: handling.price_moves(visit.moves, stay, tariff, yard) }
  } catch e {
    match e {
      Unruled(unruled) => fail Undecided.unruled(unruled.delay)
      Unexplained(day) => fail Undecided.unexplained(day.date)
    }
  }

  // This doesn't need the prices. It's last so that a day with no delay, or a move with no ruling,
  // is the reason that's given when the visit has one of those too.
  check_offers(history.schedule, stay, yard)
  statement
}

// A roll with no ship has every day until the next one. If another party is blamed for a roll in
// the meantime, some of those days may be its doing, and only the ship that was offered says which.
// A container with no ship hears of no sailing change, so each notice in the meantime is a roll.
fn check_offers(schedule: Schedule, stay: Stay, yard: Yard) fails Undecided {
  var stranded_by: Delay? = none
  for notice in schedule.notices {
    if stranded_by is some(first)
        and first.last > notice.date
        and yard.cause(notice.id) is some(cause)
        and cause != :nobody
        and cause != first.cause {
      fail Undecided.unknown_offer(first.id, notice.id)
    }

    if notice.departs is not none {
      stranded_by = none
    } else if stranded_by is none {
      stranded_by = stay.delays.first_where(delay => delay.id == notice.id)
    }
  }
}
