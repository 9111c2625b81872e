const example: [u8] = embed "../examples/records.json"

fn verdict(contents: [u8]) -> Text {
  _ = json.decode_strict<Records>(contents) catch e { return "{e}" }
  "accepted"
}

test "a record whose dates are out of order, or whose name can't be printed, is refused" {
  (right, wrong, reason) = each(
    (`"cutoff": "2024-03-14"`, `"cutoff": "2024-03-16"`, "the cutoff is after the departure"),
    (`"departs": "2024-03-12"`, `"departs": "2024-03-07"`, "the cutoff is after the departure"),
    (`"left": "2024-03-15"`, `"left": "2024-03-05"`, "it left before its gate-in"),
    (`"booked": "2024-02-20"`, `"booked": "2024-03-13"`, "it was rolled before it was booked"),
    (`"date": "2024-03-12", "to"`, `"date": "2024-03-16", "to"`, "it was rolled after it left"),
    (`"released": "2024-03-13"`, `"released": "2024-03-10"`, "released before it was placed"),
    (`"gate_in": "2024-03-06"`, `"gate_in": "2024-03-07"`, "a move is outside its stay"),
    ("Acme Tea", " ", "can't be blank"),
    ("Acme Tea", `Acme\nTea`, "can't have control characters"),
  )

  expect verdict(example.replace(right, wrong)).contains(reason)
}

test "a container can be booked on the day that it leaves, and no later" {
  unrolled = example.replace(`{"id": "roll-1", "date": "2024-03-12", "to": "BOREAL-7"}`, "")
  expect verdict(unrolled.replace("2024-02-20", "2024-03-15")) == "accepted"
  expect verdict(unrolled.replace("2024-02-20", "2024-03-16")).contains("booked after it left")
}
