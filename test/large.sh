#!/bin/sh
# Replays logs far larger than a real yard's through each command of the built program.
set -eu

expect_line() {
  grep -qxF -- "$1" out || { echo "expected '$1', but got: $(head out)"; exit 1; }
}

ask() {
  "$PROGRAM" "$@" --max-kg 5000000000 --max-days 365 --on 2027-01-01 > out
}

# A million entries: 200,000 loads lie in one pile, and then go through the yard in small runs.
awk 'BEGIN {
  for (i = 0; i < 200000; i++) print "2025-01-01 load T" i " intake 20000"
  for (i = 0; i < 200000; i++) {
    print "2025-06-01 crush intake bay" i % 50 " 15000"
    print "2025-06-01 sample S" i " bay" i % 50
    print "2025-06-01 result S" i " pass"
    print "2025-06-01 sell bay" i % 50 " 10000"
  }
}' > log

ask report log
expect_line 'OVERDUE: 1,000,000,000 kg of waste has been held for more than 365 days'
expect_line 'Delivered 4,000,000,000 kg = on site 2,000,000,000 kg + sold 2,000,000,000 kg + disposed of 0 kg'
ask gate log 4000000000
expect_line "Yes: there's room for 4,000,000,000 kg on a pile of waste or on bare ground"
ask batches log
[ "$(grep -c ' intake ' out)" = 50000 ]

# A million more: 500,000 loads lie in one pile, and half of each is sent back, newest first.
# That pile is one of 1,000 that are declared.
awk 'BEGIN {
  print "2025-01-01 pile intake"
  for (i = 1; i < 1000; i++) print "2025-01-01 pile bay" i
  for (i = 0; i < 500000; i++) print "2025-01-01 load T" i " intake 20000"
  for (i = 499999; i >= 0; i--) print "2025-06-01 dispose intake 10000 T" i
}' > log

ask report log
expect_line 'Delivered 10,000,000,000 kg = on site 5,000,000,000 kg + sold 0 kg + disposed of 5,000,000,000 kg'

# The heaviest total that can be counted.
printf '2027-01-01 load A a 9223372036854775806\n2027-01-01 load B b 1\n2027-01-01 move b a 1\n' > log
ask report log
expect_line 'Gate can accept: 0 kg'
