#!/bin/sh
# Replays logs far larger than a real yard's through each command of the built program.
set -eu

expect_line() {
  grep -qxF -- "$1" out || { echo "expected '$1', but got: $(head out)"; exit 1; }
}

ask() {
  "$PROGRAM" "$@" --max-kg 5000000000 --max-days 365 --on 2027-01-01 > out
}

# A million entries: 200,000 loads lie in one pile, and then go through the yard in small runs.
awk 'BEGIN {
  for (i = 0; i < 200000; i++) print "2025-01-01 load T" i " intake 20000"
  for (i = 0; i < 200000; i++) {
    print "2025-06-01 crush intake bay" i % 50 " 15000"
    print "2025-06-01 sample S" i " bay" i % 50
    print "2025-06-01 result S" i " pass"
    print "2025-06-01 sell bay" i % 50 " 10000"
  }
}' > log

ask report log
expect_line 'OVERDUE: 1,000,000,000 kg of waste has been held for more than 365 days'
expect_line 'Delivered 4,000,000,000 kg = on site 2,000,000,000 kg + sold 2,000,000,000 kg + disposed of 0 kg'
ask gate log 4000000000
expect_line "Yes: there's room for 4,000,000,000 kg on a pile of waste or on bare ground"
ask batches log
[ "$(grep -c ' intake ' out)" = 50000 ]
ask period log 2025-01-01
expect_line 'overdue  2026-01-02  2027-01-01  1,000,000,000 kg  start of day'

# A million more: 500,000 loads lie in one pile, and half of each is sent back, newest first.
# That pile is one of 1,000 that are declared.
awk 'BEGIN {
  print "2025-01-01 pile intake"
  for (i = 1; i < 1000; i++) print "2025-01-01 pile bay" i
  for (i = 0; i < 500000; i++) print "2025-01-01 load T" i " intake 20000"
  for (i = 499999; i >= 0; i--) print "2025-06-01 dispose intake 10000 T" i
}' > log

ask report log
expect_line 'Delivered 10,000,000,000 kg = on site 5,000,000,000 kg + sold 0 kg + disposed of 5,000,000,000 kg'

# A million more: each of 250,000 crushed loads joins one pile, which passes again and is sold from.
# One last load then turns what's left back into waste.
awk 'BEGIN {
  for (i = 0; i < 250000; i++) {
    print "2025-01-01 load T" i " type1 20000 crushed"
    print "2025-01-01 sample S" i " type1"
    print "2025-01-01 result S" i " pass"
    print "2025-01-01 sell type1 10000"
  }
  print "2027-01-01 load last type1 1 crushed"
}' > log

ask report log
expect_line 'Needs sampling:  type1'
expect_line 'OVERDUE: 2,500,000,000 kg of waste has been held for more than 365 days'
ask period log 2025-01-01
expect_line 'overdue  2027-01-01  2027-01-01  2,500,000,000 kg  line 1000001'

# The gate would have refused that load.
sed '$d' log | ask gate - 1 type1 || [ $? = 1 ]
expect_line "No: there's room for 0 kg on type1, where a load would turn 2,500,000,000 kg of product back into waste, and make 2,500,000,000 kg of it overdue"

# The heaviest total that can be counted.
printf '2027-01-01 load A a 9223372036854775806\n2027-01-01 load B b 1\n2027-01-01 move b a 1\n' > log
ask report log
expect_line 'Gate can accept: 0 kg'

# Makes a log of 200,000 entries over ten years, by running some awk for each i and its date. Then
# it accounts for the whole calendar.
ten_years() {
  awk 'BEGIN {
    for (i = 0; i < 50400; i++) {
      day = int(i / 15)
      date = sprintf("%d-%02d-%02d", 2017 + day / 336, 1 + day % 336 / 28, 1 + day % 28)
      '"$1"'
    }
  }' > log
  "$PROGRAM" period log 0000-01-01 --max-kg 50000 --max-days 0 --on 9999-12-31 > out
}

# One pile grows to 50,000 batches, and is spoiled and passed again after each.
ten_years '
  print date " load T" i " intake 1"
  print date " crush intake heap 1"
  print date " sample S" i " heap"
  print date " result S" i " pass"'
expect_line 'Back to waste  +1,270,054,800 kg  -1,270,054,800 kg'
expect_line 'over limit  2026-12-02  2026-12-28     400 kg  line 200002'

# Each load is left in a pile of its own.
ten_years 'for (j = 4 * i; j < 4 * i + 4; j++) print date " load T" j " pile" j " 1"'
expect_line 'overdue     2017-01-02  9999-12-31  201,600 kg  start of day'
