// Prices each yard move, and says who pays for it.
import ./money { Price }
import ./records { Move }
import ./storage { Outcome, Stay }
import ./tariff { MoveKind, Tariff }
import ./timeline { Unruled }
import ./yard { Yard }

// `delay` is the delay that decided an extra move.
pub data PricedMove { move: Move, outcome: Outcome, price: Price, delay: Text? }

// Returns the moves in order of date.
pub fn price_moves(moves: [Move], stay: Stay, tariff: Tariff, yard: Yard) -> List<PricedMove> {
  var priced = List<PricedMove>(), routine_done = Set<MoveKind>()
  for move in moves.sorted_by(move => move.date) {
    is_routine = move.kind.is_routine and move.delay is none and routine_done.add(move.kind)
    priced.push(price_move(move, is_routine, stay, tariff, yard))
  }

  priced
}

// A move that names a delay goes to that delay's cause. A routine one is the shipper's on any day,
// since it would have been made anyway. Any other goes with the day that it was made on.
fn price_move(move: Move, is_routine: Bool, stay: Stay, tariff: Tariff, yard: Yard) -> PricedMove {
  // Nobody pays for an extra move that they didn't cause.
  claim if succeeds and result.outcome is :charged(party) and not is_routine {
    if move.delay is some(id) {
      yard.cause(id) is some(cause) and cause.party() == party
    } else {
      stay.answers_for(party, move.date.day_number())
    }
  }

  // A ready shipper doesn't pay for its container to be moved about while it waits for a ship.
  claim if succeeds and not is_routine and move.delay is none {
    if stay.is_protected(move.date.day_number()) { result.outcome != :charged(:shipper) }
  }

  price = tariff.move_price(move.kind)
  if move.delay is some(id) {
    cause = yard.cause(id) else fail Unruled { delay: id }
    return PricedMove { move, outcome: storage.outcome_of(cause), price, delay: id }
  }

  if is_routine {
    return PricedMove { move, outcome: :charged(:shipper), price, delay: none }
  }

  delay = stay.delay_on(move.date.day_number(), yard.records.precedence)
  PricedMove {
    move,
    outcome: storage.outcome_of(delay?.cause else :shipper),
    price,
    delay: delay?.id,
  }
}
