fn with_scale(scale: Str) -> Tariff {
  terms = `"container_type":"40ft","from":"2027-01-01","free_days":2`
  moves = `"moves":{"receive":1,"load":2,"shift":3,"inspect":4}`
  json.decode_strict<Tariff>("\{{terms},{moves},\"scale\":{scale}}")
}

test "the free days come first, and then each tier in turn" {
  tariff = with_scale(`[{"from_day":1,"rate":10},{"from_day":3,"rate":25.50}]`)
  expect List.filled_by(6, at => "{tariff.daily_rate(at + 1)}").join(" ")
    == "0.00 0.00 10.00 10.00 25.50 25.50"
  expect tariff.daily_rate(1_000_000) == 25.50
}

test "a scale that has a gap, falls or is out of order is refused" {
  scale = each(
    `[]`,
    `[{"from_day":2,"rate":10}]`,
    `[{"from_day":1,"rate":-1}]`,
    `[{"from_day":1,"rate":10.001}]`,
    `[{"from_day":1,"rate":10},{"from_day":3,"rate":9}]`,
    `[{"from_day":1,"rate":10},{"from_day":1,"rate":20}]`,
  )
  expect with_scale(scale) fails json.Error { .. }
}
