#!/bin/sh
# Checks the built program's output and exit codes, which a calculator that wraps it would rely on.
set -eu

# Runs the program, saving what it prints in the files out and err, and checks its exit code.
expect_exit() {
  expected=$1
  shift
  code=0
  "$PROGRAM" "$@" > out 2> err || code=$?
  [ "$code" = "$expected" ] || { echo "$*: exit code $code, not $expected: $(cat err)"; exit 1; }
}

cat > rules <<'END'
fact child: yes or no
value fee: money
provision 2
  from 2026-01-01
  overrides 1
  when child
  then fee = 5
provision 1
  from 2020-01-01
  then fee = 10
provision 3
  from 2027-01-01
  then fee = 7
END
echo 'child = yes' > case

expect_exit 0 eval rules case --on 2026-01-01
diff - out <<'END'
fee on 2026-01-01: 5.00

fee: 5.00
  2 prevails
    in force from 2026-01-01
  1 applies, but is overridden by 2
END

expect_exit 0 compare rules case --from 2025-01-01 --to 2026-12-31
grep -qx '  2 came into force on 2026-01-01' out

expect_exit 1 explain rules case --on 2027-01-01
grep -qx 'fee on 2027-01-01: no answer, because provisions conflict over fee' out

expect_exit 2 eval rules rules --on 2026-01-01
grep -qx 'proviso: rules:1: the rules have no fact called fact' err

if [ -c /dev/full ]; then
  code=0
  "$PROGRAM" eval rules case --on 2026-01-01 > /dev/full 2> err || code=$?
  [ "$code" = 3 ]
fi
