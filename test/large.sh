#!/bin/sh
# Runs each command of the built program on a busy terminal's month, and on one very long stay.
set -e

# Writes records of $1 containers, each rolled for $2's fault and in the yard from $3 to the 17th.
records() {
  awk -v count="$1" -v cause="$2" -v gate_in="$3" 'BEGIN {
    print "{\"terminal\":\"T\",\"as_of\":\"2024-03-31\",\"tariffs\":[{\"container_type\":\"40ft\","
    print "\"from\":\"0000-01-01\",\"free_days\":5,"
    print "\"scale\":[{\"from_day\":1,\"rate\":10},{\"from_day\":6,\"rate\":20}],"
    print "\"moves\":{\"receive\":50,\"load\":120,\"shift\":35,\"inspect\":90}}],\"sailings\":["
    print "{\"id\":\"A\",\"cutoff\":\"2024-03-08\",\"departs\":\"2024-03-10\"},"
    print "{\"id\":\"B\",\"cutoff\":\"2024-03-15\",\"departs\":\"2024-03-17\"}],\"visits\":["
    for (n = 1; n <= count; n++) {
      printf "{\"id\":\"V%d\",\"container\":\"C%d\",\"container_type\":\"40ft\",", n, n
      printf "\"shipper\":\"S\",\"line\":\"L\",\"sailing\":\"A\",\"booked\":\"%s\",", gate_in
      printf "\"gate_in\":\"%s\",\"ready\":\"2024-03-04\",\"left\":\"2024-03-17\",", gate_in
      printf "\"rolls\":[{\"id\":\"R%d\",\"date\":\"2024-03-10\",\"to\":\"B\"}]}", n
      print (n < count ? "," : "],\"rulings\":[")
    }
    for (n = 1; n <= count; n++) {
      printf "{\"delay\":\"R%d\",\"date\":\"2024-03-20\",\"cause\":\"%s\"}", n, cause
      print (n < count ? "," : "]}")
    }
  }'
}

# Checks that $1 lines of the file out match the pattern $2.
expect_lines() {
  found=$(grep -c -- "$2" out || true)
  [ "$found" = "$1" ] || { echo "expected $1 lines like '$2', but found $found"; exit 1; }
}

# Bills $1 containers that came in on $2 to their shipper, and then moves the roll to the line.
# The roll's seven days come to $3.
rebill_twice() {
  records "$1" shipper "$2" > first.json
  records "$1" line "$2" > second.json
  echo '[]' > ledger.json

  "$PROGRAM" rebill first.json ledger.json > out
  expect_lines "$1" '^Invoice'

  cp ledger.json alone.json
  "$PROGRAM" rebill second.json alone.json --visit "V$1" > out
  expect_lines 2 '^total'
  expect_lines 2 "^total.*  $3\$"
  expect_lines 2 "(V$1)\$"

  "$PROGRAM" rebill second.json ledger.json > out
  expect_lines "$1" "^total credited  *$3\$"
  expect_lines "$1" "^total due  *$3\$"

  "$PROGRAM" rebill second.json ledger.json > out
  expect_lines 0 .

  "$PROGRAM" statement second.json > out
  expect_lines $(($1 * 7)) ' line '

  "$PROGRAM" show ledger.json > out
  expect_lines $(($1 * 3)) '^total'
}

# Gives each of the $1 containers that were just billed the next one's visit id. The first id is
# then missing from the records, and each visit that's held back holds back another.
shift_ids() {
  awk -F '"' -v OFS='"' '$4 ~ /^V[0-9]/ { $4 = "V" (substr($4, 2) + 1) } 1' second.json > shifted.json
  code=0
  "$PROGRAM" rebill shifted.json ledger.json > out 2>&1 || code=$?
  [ "$code" = 1 ] || { echo "expected the exit code 1, but got $code"; exit 1; }
  expect_lines "$1" 'is invoiced under the visit'
  expect_lines 0 '^total'

  code=0
  "$PROGRAM" rebill shifted.json ledger.json --visit "V$(($1 + 1))" > out 2>&1 || code=$?
  [ "$code" = 1 ] || { echo "expected the exit code 1, but got $code"; exit 1; }
  expect_lines 1 .
  expect_lines 1 "is invoiced under the visit V$1\$"
}

# Has the shipper pay each of its $1 invoices of 150.00, each on a day of its own, and the line pay
# all but one of its own without naming them. Then the shipper is owed the roll's days.
settle_accounts() {
  awk -v count="$1" 'BEGIN {
    print "{\"terms\":30,\"payments\":["
    for (n = 1; n <= count; n++) {
      date = sprintf("%d-%02d-%02d", 2025 + int(n / 336), 1 + int(n / 28) % 12, 1 + n % 28)
      printf "{\"id\":\"S%d\",\"date\":\"%s\",\"amount\":150,", n, date
      printf "\"invoice\":\"INV-%06d\",\"payer\":{\"party\":\"shipper\",\"name\":\"S\"}}", n
      if (n == count) break
      printf ",{\"id\":\"L%d\",\"date\":\"%s\",\"amount\":120,", n, date
      print "\"payer\":{\"party\":\"line\",\"name\":\"L\"}},"
    }
    print "]}"
  }' > payments.json
  sed 's/"as_of":"2024/"as_of":"9999/' second.json > later.json

  "$PROGRAM" account later.json ledger.json payments.json > out
  expect_lines $(($1 * 2 - 1)) ' payment '
  expect_lines 1 '^overdue  *120.00$'
  expect_lines 1 "^in credit  *$(($1 * 120)).00\$"

  # By the first ruling, each of the line's invoices is wrong.
  "$PROGRAM" account first.json ledger.json payments.json --company L > out
  expect_lines "$1" ' queried$'
}

rebill_twice "${CONTAINERS:-50000}" 2024-03-03 120.00
settle_accounts "${CONTAINERS:-50000}"
shift_ids "${CONTAINERS:-50000}"
rebill_twice 1 "${LONG_AGO:-1924-03-03}" 140.00
