// Prices each yard move, and says who pays for it.
import ./blame { Cause, Party }
import ./money { Price }
import ./records { Move }
import ./storage { Outcome, Stay }
import ./tariff { MoveKind, Tariff }
import ./timeline { Unruled }
import ./yard { Yard }

// `delay` is the delay that decided an extra move.
pub data PricedMove { move: Move, outcome: Outcome, price: Price, delay: Text? }

// Whether this is the container's one ordinary `receive` or `load`.
spec fn is_routine_at(priced: [PricedMove], at: Int) -> Bool {
  move = priced[at].move
  move.kind is :receive | :load and move.delay is none and every earlier in 0..at {
    priced[earlier].move.kind != move.kind or priced[earlier].move.delay is not none
  }
}

// The cause of the delay that an extra move names, or else of the day that it was made on.
spec fn cause_of(move: Move, stay: Stay, yard: Yard) -> Cause? {
  if move.delay is some(id) { return yard.cause(id) }
  if move.date.day_number() <= stay.planned_departure { return :shipper }
  blame.deciding_delay(stay.delays, move.date.day_number(), yard.records.precedence)?.cause
}

// Nobody pays for an extra move that they didn't cause, and a ready shipper doesn't pay for its
// container to be moved about while it waits for a ship.
spec fn may_pay_for(party: Party, move: Move, stay: Stay, yard: Yard) -> Bool {
  if move.delay is some(id) {
    return yard.cause(id) is some(cause) and cause.party() == party
  }

  day = move.date.day_number()
  stay.answers_for(party, day) and not (party == :shipper and stay.is_protected(day))
}

// Returns the moves in order of date.
pub fn price_moves(moves: [Move], stay: Stay, tariff: Tariff, yard: Yard) -> List<PricedMove> {
  // Each move is priced once, at the tariff's price for its kind.
  claim if succeeds { is_permutation(result.map(priced => priced.move), moves) }
  claim if succeeds {
    every priced in result { priced.price == tariff.move_price(priced.move.kind) }
  }

  claim if succeeds {
    every at in 1..result.size { result[at - 1].move.date <= result[at].move.date }
  }

  claim if succeeds {
    every at, priced in result {
      if is_routine_at(result, at) {
        priced.outcome == :charged(:shipper)
      } else {
        cause_of(priced.move, stay, yard) is some(cause)
          and priced.outcome == storage.outcome_of(cause)
      }
    }
  }

  claim if succeeds {
    every at, priced in result {
      if priced.outcome is :charged(party) and not is_routine_at(result, at) {
        may_pay_for(party, priced.move, stay, yard)
      }
    }
  }

  var priced = List<PricedMove>(), routine_done = Set<MoveKind>()
  in_order = moves.sorted_by(move => move.date)
  for at, move in in_order {
    invariant priced.size == at and every i in 0..at { priced[i].move == in_order[i] }
    invariant every kind: MoveKind {
      routine_done.has(kind)
        == (kind.is_routine
          and any i in 0..at { in_order[i].kind == kind and in_order[i].delay is none })
    }

    is_routine = move.kind.is_routine and move.delay is none and routine_done.add(move.kind)
    priced.push(price_move(move, is_routine, stay, tariff, yard))
  }

  priced
}

// A move that names a delay goes to that delay's cause. A routine one is the shipper's on any day,
// since it would have been made anyway. Any other goes with the day that it was made on.
fn price_move(move: Move, is_routine: Bool, stay: Stay, tariff: Tariff, yard: Yard) -> PricedMove {
  // Nobody pays for an extra move that they didn't cause.
  claim if succeeds and result.outcome is :charged(party) and not is_routine {
    if move.delay is some(id) {
      yard.cause(id) is some(cause) and cause.party() == party
    } else {
      stay.answers_for(party, move.date.day_number())
    }
  }

  // A ready shipper doesn't pay for its container to be moved about while it waits for a ship.
  claim if succeeds and not is_routine and move.delay is none {
    if stay.is_protected(move.date.day_number()) { result.outcome != :charged(:shipper) }
  }

  price = tariff.move_price(move.kind)
  if move.delay is some(id) {
    cause = yard.cause(id) else fail Unruled { delay: id }
    return PricedMove { move, outcome: storage.outcome_of(cause), price, delay: id }
  }

  if is_routine {
    return PricedMove { move, outcome: :charged(:shipper), price, delay: none }
  }

  delay = stay.delay_on(move.date.day_number(), yard.records.precedence)
  PricedMove {
    move,
    outcome: storage.outcome_of(delay?.cause else :shipper),
    price,
    delay: delay?.id,
  }
}
