#!/bin/sh
# Runs the built program on regulations that are far larger and deeper than real ones.
set -eu
: > case

# Runs the program, and checks that it prints the given line.
expect_line() {
  line=$1
  shift
  start=$(date +%s)
  "$PROGRAM" "$@" > out
  grep -qxF -- "$line" out || { echo "$*: didn't print '$line'"; exit 1; }
  echo "$1 $2 took $(( $(date +%s) - start )) s"
}

# 50,000 exceptions to exceptions, innermost first. All are made on one day, but for the first.
awk 'BEGIN {
  print "value fee: money"
  for (n = 50000; n > 0; n--)
    printf "provision %d\n from 2026-01-01\n overrides %d\n then fee = %d\n", n, n - 1, n
  print "provision 0\n from 2020-01-01\n then fee = 0"
}' > exceptions
expect_line '  50000 prevails' eval exceptions case --on 2026-01-01
expect_line '  50000 prevails' explain exceptions case --on 2026-01-01

# 50,000 values that each use the one before, and a formula of 50,000 terms.
awk 'BEGIN {
  printf "value v0: number\nprovision 0\n from 2020-01-01\n then v0 = 0"
  for (n = 0; n < 50000; n++) printf " + 1"
  for (n = 1; n <= 50000; n++)
    printf "\nvalue v%d: number\nprovision %d\n from 2020-01-01\n then v%d = v%d + 1", n, n, n, n - 1
}' > values
expect_line 'v50000 on 2026-01-01: 100000' eval values case --on 2026-01-01

# 1,000 amendments, in as many years.
awk 'BEGIN {
  print "value fee: money\nprovision 0\n from 2000-01-01\n then fee = 0"
  for (n = 1; n <= 1000; n++)
    printf "provision %d\n from %d-01-01\n overrides %d\n then fee = %d\n", n, 2000 + n, n - 1, n
}' > years
expect_line 'On 3000-01-01: 999.00 -> 1000.00' compare years case --from 2000-01-01 --to 9999-12-31

# 20,000 amendments on one day, of which one matters.
awk 'BEGIN {
  print "value fee: money\nprovision 0\n from 2020-01-01\n then fee = 0"
  for (n = 1; n <= 20000; n++)
    printf "provision %d\n from 2026-01-01\n overrides 0\n when %d is 777\n then fee = %d\n", n, n, n
}' > reform
expect_line '  777 came into force on 2026-01-01' compare reform case --from 2025-01-01 --to 2027-01-01
[ "$(grep -c 'came into force' out)" = 1 ]

# Two discounts that would each do once a waiver ends, after 20,000 amendments that don't matter.
awk 'BEGIN {
  print "value fee: money\nprovision 0\n from 2020-01-01\n then fee = 100"
  print "provision W\n from 2020-01-01\n overrides 0, A, B\n when today < 2026-06-01\n then fee = 0"
  print "provision A\n from 2026-02-01\n overrides 0\n then fee = 50"
  print "provision B\n from 2026-03-01\n overrides 0\n then fee = 50"
  for (n = 1; n <= 20000; n++)
    printf "provision %d\n from 2026-01-01\n overrides 0\n when %d is 0\n then fee = %d\n", n, n, n
}' > rivals
expect_line '  A came into force on 2026-02-01' compare rivals case --from 2025-01-01 --to 2027-01-01
[ "$(grep -c 'came into force' out)" = 1 ]

# 1,000 amendments on one day, which all matter.
awk 'BEGIN {
  print "value fee: money\nprovision 0\n from 2020-01-01\n then fee = 0"
  for (n = 1; n <= 1000; n++)
    printf "provision %d\n from 2026-01-01\n overrides %d\n then fee = %d\n", n, n - 1, n
}' > chain
expect_line 'On 2026-01-01: 0.00 -> 1000.00' compare chain case --from 2025-01-01 --to 2027-01-01

# 10,000 rates that all go up on one day, of which the applicant pays one.
awk 'BEGIN {
  print "value fee: money"
  for (n = 1; n <= 10000; n++) {
    printf "value r%d: money\nprovision f%d\n from 2020-01-01\n", n, n
    printf " when %d is 777\n then fee = r%d\n", n, n
    printf "provision r%d\n from 2020-01-01\n through 2025-12-31\n then r%d = %d\n", n, n, n
    printf "provision r%d\n from 2026-01-01\n then r%d = %d\n", n, n, n + 1
  }
}' > rates
expect_line '  r777 was replaced on 2026-01-01' compare rates case --from 2025-01-01 --to 2027-01-01
[ "$(grep -c 'was replaced' out)" = 1 ]

# A chain of 20,000 values, each link of which is reversed on a different day.
awk 'BEGIN {
  print "value v0: number\nprovision 0\n from 2000-01-01\n through 2000-01-27\n then v0 = 0"
  for (n = 1; n <= 20000; n++) {
    month = sprintf("%d-%02d", 2000 + n / 12, 1 + n % 12)
    printf "value v%d: number\nprovision up%d\n from 2000-01-01\n through %s-27\n", n, n, month
    printf " then v%d = v%d + 1\n", n, n - 1
    printf "provision down%d\n from %s-28\n then v%d = v%d - 1\n", n, month, n - 1, n
  }
}' > reversals
expect_line 'v20000 on 2000-01-01: 20000' eval reversals case --on 2000-01-01 --value v20000

# A chain of 500 values that's all reversed on one day.
awk 'BEGIN {
  old = " from 2020-01-01\n through 2025-12-31\n"
  printf "value v0: number\nprovision first\n%s then v0 = 0\n", old
  print "provision last\n from 2026-01-01\n then v500 = 507"
  for (n = 1; n <= 500; n++) {
    printf "value v%d: number\nprovision up%d\n%s then v%d = v%d + 1\n", n, n, old, n, n - 1
    printf "provision down%d\n from 2026-01-01\n then v%d = v%d - 1\n", n, n - 1, n
  }
}' > about_turn
expect_line 'On 2026-01-01: 0 -> 7' \
  compare about_turn case --from 2025-01-01 --to 2027-01-01 --value v0

# The most cases that check takes, over every day that there is.
cat > means <<'END'
fact income: money
fact veteran: yes or no
value fee: money
provision 1
  from 0000-01-01
  then fee = 100
provision 2
  from 2030-01-01
  overrides 1
  when income <= 1000 or veteran
  then fee = 0
END
echo 'income = 0.01 to 5000 by 0.01' > trials
expect_line '  cases tried: 1000000' check means trials --from 0000-01-01 --to 9999-12-31

# One case on each of those days, with a formula that uses today.
printf 'value fee: money\nprovision 1\n from 0000-01-01\n then fee = days_between(0000-01-01, today)' > daily
expect_line '  with no answer on some day: 0' check daily case --from 0000-01-01 --to 9999-12-31

expect_line '  49999 from 2026-01-01' check exceptions case --from 2025-01-01 --to 2027-01-01
expect_line '  cases tried: 1' check values case --from 2025-01-01 --to 2027-01-01
expect_line '  cases tried: 1' check years case --from 2000-01-01 --to 9999-12-31

# 50,000 provisions that agree, and one that doesn't.
awk 'BEGIN {
  print "value fee: money"
  for (n = 0; n <= 50000; n++) printf "provision %d\n from 2020-01-01\n then fee = %d\n", n, n == 0
}' > dissent
code=0
"$PROGRAM" check dissent case --from 2025-01-01 --to 2027-01-01 > out || code=$?
[ "$code" = 1 ]
[ "$(grep -c '^Conflict over fee: 0, ' out)" = 50000 ]

# 50,000 bands that the case misses, and as many last resorts, which each last a month.
awk 'BEGIN {
  print "value fee: money"
  for (n = 50000; n > 0; n--) {
    month = sprintf("%d-%02d", 2000 + n / 12, 1 + n % 12)
    printf "provision band%d\n from 2000-01-01\n when %d is 0\n then fee = 0\n", n, n
    printf "provision last%d\n from %s-01\n through %s-28\n", n, month, month
    printf " otherwise\n then fee = %d\n", n
  }
}' > schedule
expect_line '  last12 prevails' eval schedule case --on 2001-01-01
expect_line '  last12 prevails' explain schedule case --on 2001-01-01
expect_line 'On 2001-03-01: 13.00 -> 14.00' compare schedule case --from 2001-02-01 --to 2001-03-01
expect_line '  band1 from 2000-01-01' check schedule case --from 2001-02-01 --to 2001-03-01
