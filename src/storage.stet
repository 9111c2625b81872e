// Prices each day of a container's stay, and says who pays for it.
import time { Date, DayNumber }
import ./blame { Cause, Delay, Party, Precedence }
import ./money { Price }
import ./tariff { Tariff }

// The container was in the yard from `first` through `last`. The days through `planned_departure`
// are the ones that its shipper planned on, and any after that are extra.
pub data Stay {
  first: DayNumber,
  last: DayNumber,
  planned_departure: DayNumber,
  delays: List<Delay>,
}
  where first <= last,
    delays.all(delay => not delay.protects_shipper or delay.first > planned_departure)

pub type Outcome = free | waived | charged(Party)

pub data Day {
  date: Date,
  outcome: Outcome,
  rate: Price,    // The scale's rate, even on a day that's waived.
  relief: Price,  // How much of the rate the shipper is let off.
  delay: Text?,   // The delay that decided an extra day.
} where relief <= rate

// The container was still in the yard on this extra day, and no delay says why.
pub data Unexplained { date: Date }

pub fn outcome_of(cause: Cause) -> Outcome {
  claim match result {
    :charged(party) => party.name == cause.name
    :waived => cause == :nobody
    :free => false
  }

  if cause.party() is some(party) { :charged(party) } else { :waived }
}

// The delay that an extra day belongs to, or none for a planned day.
pub fn Stay.delay_on(self, day: DayNumber, precedence: Precedence) -> Delay? {
  if day <= @planned_departure { return none }
  blame.deciding_delay(@delays, day, precedence)
    else fail Unexplained { date: Date.from_day_number(day) }
}

// Whether this is a day of a ship's delay, for which the container was ready on time.
pub fn Stay.is_protected(self, day: Int) -> Bool {
  claim result
    == any delay in @delays { delay.protects_shipper and delay.first <= day <= delay.last }

  blame.is_protected(@delays, day)
}

spec fn Stay.protected_before(self, day: Int) -> Int {
  claim 0 <= result <= max(day - @first, 0)
  decreases max(day - @first, 0)

  if day <= @first { return 0 }
  @protected_before(day - 1) + if @is_protected(day - 1) { 1 } else { 0 }
}

// The day is the party's if it's a planned day and the party is the shipper, or if the party caused
// a delay that covers it.
pub spec fn Stay.answers_for(self, party: Party, day: Int) -> Bool {
  if day <= @planned_departure { return party == :shipper }
  any delay in @delays {
    delay.first <= day <= delay.last and delay.cause.party() == party
  }
}

pub fn price_days(stay: Stay, tariff: Tariff, precedence: Precedence) -> List<Day> {
  claim fails == any day in stay.first..=stay.last {
    day > stay.planned_departure and not stay.delays.any(delay => delay.covers(day))
  }

  claim if succeeds { result.size == stay.last - stay.first + 1 }
  claim if succeeds {
    every at, day in result {
      day.date == Date.from_day_number(stay.first + at)
        and day.rate == tariff.daily_rate(at + 1)
        and (day.outcome == :free) == (at < tariff.free_days)
    }
  }

  // After the free days, the shipper pays for the planned ones, and the table decides the rest.
  claim if succeeds {
    every at in tariff.free_days..result.size {
      if stay.first + at <= stay.planned_departure {
        result[at].outcome == :charged(:shipper)
      } else {
        blame.deciding_delay(stay.delays, stay.first + at, precedence) is some(delay)
          and result[at].outcome == outcome_of(delay.cause)
      }
    }
  }

  // Nobody pays for a day that isn't theirs.
  claim if succeeds {
    every at, day in result {
      if day.outcome is :charged(party) { stay.answers_for(party, stay.first + at) }
    }
  }

  // A ready shipper pays for no day of a ship's delay, and for each of its own days it pays what it
  // would have if those days had never been. Nobody else gets relief.
  claim if succeeds {
    every at, day in result {
      if day.outcome == :charged(:shipper) {
        not stay.is_protected(stay.first + at)
          and day.rate - day.relief
            == tariff.daily_rate(at + 1 - stay.protected_before(stay.first + at))
      } else {
        day.relief == 0
      }
    }
  }

  var days = List<Day>(), protected_days = 0
  for day in stay.first..stay.last + 1 {
    invariant days.size == day - stay.first and protected_days == stay.protected_before(day)

    days.push(price_day(stay, day, protected_days, tariff, precedence))
    if stay.is_protected(day) { protected_days += 1 }
  }

  days
}

fn price_day(
  stay: Stay,
  day: DayNumber,
  protected_days: Size,
  tariff: Tariff,
  precedence: Precedence,
) -> Day {
  require stay.first + protected_days <= day

  delay = stay.delay_on(day, precedence)
  number = day - stay.first + 1
  outcome = if number <= tariff.free_days { :free } else { outcome_of(delay?.cause else :shipper) }
  rate = tariff.daily_rate(number)
  relief: Price = if outcome == :charged(:shipper) {
    rate - tariff.daily_rate(number - protected_days)
  } else {
    0
  }

  Day { date: Date.from_day_number(day), outcome, rate, relief, delay: delay?.id }
}
