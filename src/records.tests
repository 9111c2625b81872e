const example: [u8] = embed "../examples/records.json"

test "a record whose dates are out of order, or whose name can't be printed, is refused" {
  (right, wrong, reason) = each(
    (`"cutoff": "2027-03-14"`, `"cutoff": "2027-03-16"`, "the cutoff is after the departure"),
    (`"departs": "2027-03-12"`, `"departs": "2027-03-07"`, "the cutoff is after the departure"),
    (`"left": "2027-03-15"`, `"left": "2027-03-05"`, "it left before its gate-in"),
    (`"booked": "2027-02-20"`, `"booked": "2027-03-13"`, "it was rolled before it was booked"),
    (`"released": "2027-03-13"`, `"released": "2027-03-10"`, "released before it was placed"),
    (`"gate_in": "2027-03-06"`, `"gate_in": "2027-03-07"`, "a move is outside its stay"),
    ("Acme Tea", " ", "can't be blank"),
    ("Acme Tea", `Acme\nTea`, "can't have control characters"),
  )

  message = {
    _ = json.decode_strict<Records>(example.replace(right, wrong))
    "accepted"
  } catch e {
    "{e}"
  }

  expect message.contains(reason)
}
