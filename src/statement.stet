// The account of one visit: each of its days and moves, and who pays for it.
import time { Date }
import ./handling { PricedMove }
import ./records { Visit }
import ./storage { Day, Unexplained }
import ./timeline { Timeline, Unruled }
import ./yard { Yard }

pub data Statement { days: List<Day>, moves: List<PricedMove> }

// Why a visit can't be billed until the terminal has added to its records, or corrected them.
pub type Undecided =
  | unruled(delay: Text)
  | unexplained(Date)
  | foreign_delay(move: Text, delay: Text)

pub Undecided is Shown {
  fn text(self) -> Text {
    match self {
      :unruled(delay) => "there's no ruling on {delay}"
      :unexplained(date) => "no delay explains why it was still in the yard on {date}"
      :foreign_delay(move, delay) => "the move {move} names {delay}, which isn't one of its delays"
    }
  }
}

// The visit has to be one of the yard's.
pub fn Statement.new(yard: Yard, visit: Visit) -> Statement {
  history = Timeline(yard, visit)
  for move in visit.moves {
    if move.delay is some(id) and not history.has_delay(id) {
      fail Undecided.foreign_delay(move.id, id)
    }
  }

  tariff = yard.tariff(visit)
  {
    stay = history.stay(yard)
    Statement {
      days: storage.price_days(stay, tariff, yard.records.precedence),
      moves: handling.price_moves(visit.moves, stay, tariff, yard),
    }
  } catch e {
    match e {
      Unruled(unruled) => fail Undecided.unruled(unruled.delay)
      Unexplained(day) => fail Undecided.unexplained(day.date)
    }
  }
}
