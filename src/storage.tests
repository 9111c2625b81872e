import ./blame { default_precedence }
import ./tariff { MovePrices, Tier }

// Two free days, two at 10, two at 20, and the rest at 40.
const rising = Tariff {
  container_type: "40ft",
  from: Date.from_day_number(0),
  free_days: 2,
  scale: [
    Tier { from_day: 1, rate: 10 },
    Tier { from_day: 3, rate: 20 },
    Tier { from_day: 5, rate: 40 },
  ],
  moves: MovePrices { receive: 0, load: 0, shift: 0, inspect: 0 },
}

// Prices a stay that begins on day 1.
fn priced(planned_departure: DayNumber, last: DayNumber, delays: [Delay]) -> Text {
  stay = Stay { first: 1, last, planned_departure, delays: copy delays }
  words = price_days(stay, rising, default_precedence).map(day => match day.outcome {
    :free => "free"
    :waived => "waived"
    :charged(party) => "{party.name} {day.rate.to_int(:down)}"
      + if day.relief > 0 { "-{day.relief.to_int(:down)}" } else { "" }
  })

  words.join(", ")
}

test "the shipper pays for the planned days, whatever delays there were in them" {
  crane = Delay { id: "crane", first: 1, last: 4, cause: :terminal }
  expect priced(4, 4, [crane]) == "free, free, shipper 10, shipper 10"
}

test "the scale runs on through each change of payer, and through waived days" {
  delays = [
    Delay { id: "roll", first: 4, last: 4, cause: :line },
    Delay { id: "storm", first: 5, last: 5, cause: :nobody },
    Delay { id: "crane", first: 6, last: 6, cause: :terminal },
    Delay { id: "hold", first: 7, last: 7, cause: :shipper },
  ]
  expect priced(3, 7, delays) == "free, free, shipper 10, line 10, waived, terminal 20, shipper 40"
}

test "free days that are left over cover the first extra days" {
  roll = Delay { id: "roll", first: 2, last: 3, cause: :line }
  expect priced(1, 3, [roll]) == "free, free, line 10"
}

test "a ship's delay doesn't use up a ready shipper's free days, or raise its later rates" {
  late_ship = Delay { id: "late ship", first: 2, last: 4, cause: :line, protects_shipper: true }
  own_roll = Delay { id: "own roll", first: 5, last: 7, cause: :shipper }
  expect priced(1, 7, [late_ship, own_roll])
    == "free, free, line 10, line 10, shipper 20-20, shipper 20-10, shipper 40-30"
}

test "an extra day that no delay covers isn't guessed at" {
  roll = Delay { id: "roll", first: 4, last: 5, cause: :line }
  expect priced(3, 6, [roll]) fails Unexplained { date: Date.from_day_number(6) }
}
