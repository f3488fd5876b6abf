#!/bin/sh
# Runs the built program, $PROGRAM, on the README's example. It starts in an empty folder.
set -eu

# Runs a command, saves what it prints in the files out and err, and checks its exit code.
expect_exit() {
  expected_code=$1
  shift
  code=0
  "$@" > out 2> err || code=$?
  if [ "$code" != "$expected_code" ]; then
    echo "$*: expected exit code $expected_code, but got $code: $(cat err)"
    exit 1
  fi
}

expect_text() {
  grep -qF -- "$2" "$1" || { echo "expected '$2' in $1, but got: $(cat "$1")"; exit 1; }
}

cp -R "$(dirname "$0")/../example/." .
given="--real real.layout --wrong wrong.layout --log edits.csv fleet"

expect_exit 0 "$PROGRAM" $given --out repaired
expect_text out '4 records: 28 fields untouched, 3 recoverable, 1 lost'
expect_text repaired/remeasure.csv 'SC02.bin,focus,overwritten,512,767,,'
expect_text repaired/recovered.csv 'SC03.bin,motor_steps,1565,1624,yes'
[ "$(od -An -tx1 -j4 -N4 repaired/records/SC01.bin)" = ' 10 04 f7 ff' ]
cmp fleet/SC04.bin repaired/records/SC04.bin

# The lost focus holds its safe value, 600, until it's measured.
expect_text out '1 safe value written, to stand in until measured'
[ "$(od -An -tx1 -j8 -N2 repaired/records/SC02.bin)" = ' 02 58' ]

# The lost value is measured, which finishes the fleet. Given twice, it counts once.
printf 'field,measured,record\nfocus,0x280,SC02.bin\n' > second.csv
expect_exit 0 "$PROGRAM" $given --out finished --measured sheet.csv --measured second.csv --apply-missed
expect_text out '4 records: 26 fields untouched, 5 recoverable, 0 lost, 1 measured'
expect_text out '4 records ready to load'
[ "$(od -An -tx1 -j8 -N2 finished/records/SC02.bin)" = ' 02 80' ]

# The results aren't repaired again, from inside their folder or through a link.
top=$PWD
in_results() (cd repaired/records && "$@")
ln -s repaired/records latest
for records in . "$top/latest"; do
  expect_exit 2 in_results "$PROGRAM" --real "$top/real.layout" --wrong "$top/wrong.layout" \
    --log "$top/edits.csv" "$records" --out "$top/twice"
  expect_text err 'earlier run'
  [ ! -s out ]
  [ ! -e twice ]
done

# Odd names are kept, and what isn't a regular file is skipped without being opened.
cp fleet/SC04.bin 'fleet/spare, "né" 1'
mkfifo fleet/pipe
ln -s SC04.bin fleet/link
expect_exit 1 "$PROGRAM" $given --out again
expect_text out '2 records skipped'
cmp fleet/SC04.bin 'again/records/spare, "né" 1'

# A name that isn't UTF-8 couldn't be loaded by the list, so its record is skipped.
cp fleet/SC04.bin "$(printf 'fleet/M\374ller')"
expect_exit 1 "$PROGRAM" $given --out latin
expect_text latin/skipped.csv "M\\xfcller,its name can't be listed"
[ ! -e "$(printf 'latin/records/M\374ller')" ]

expect_exit 3 "$PROGRAM" $given --out again
expect_text err 'already exists'

expect_exit 0 "$PROGRAM" --help
expect_text out usage
