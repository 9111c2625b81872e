const hold = Delay { id: "hold", first: 3, last: 6, cause: :shipper }
const roll = Delay { id: "roll", first: 5, last: 8, cause: :line }
const storm = Delay { id: "storm", first: 8, last: 9, cause: :nobody }

// The deciding delay for each of the days 2 to 10.
fn decided(delays: [Delay], precedence: Precedence) -> Text {
  List.filled_by(9, at => deciding_delay(delays, at + 2, precedence)?.id else "-").join(" ")
}

test "overlapping days go to the cause that's first in the table" {
  expect decided([hold, roll, storm], default_precedence)
    == "- hold hold hold hold roll roll storm -"
  expect decided([hold, roll, storm], [:nobody, :line, :terminal, :shipper])
    == "- hold hold roll roll roll storm storm -"
}

test "a ready shipper isn't given a day of a ship's delay, even if it's first in the table" {
  expect decided([hold, Delay { ..roll, protects_shipper: true }], default_precedence)
    == "- hold hold roll roll roll roll - -"
}

test "a table has to list each cause once" {
  table_json = each(
    `["shipper","line","terminal"]`,
    `["shipper","line","terminal","line"]`,
    `["shipper","line","terminal","nobody","line"]`,
  )
  expect json.decode<Precedence>(table_json) fails json.Error { .. }
}
