#!/bin/sh
# Tests the output and exit codes of the built program, $PROGRAM. It runs in an empty folder.
set -eu

# Runs a command, saves what it prints in the files out and err, and checks its exit code.
expect_exit() {
  expected_code=$1
  shift
  code=0
  "$@" > out 2> err || code=$?
  if [ "$code" != "$expected_code" ]; then
    echo "$*: expected exit code $expected_code, but got $code: $(cat err)"
    exit 1
  fi
}

expect_text() {
  grep -qF -- "$2" "$1" || { echo "expected '$2' in $1, but got: $(cat "$1")"; exit 1; }
}

expect_exit 0 "$PROGRAM" sample samples
expect_exit 0 "$PROGRAM" daily --csv samples/*.wmp
expect_text out 'BREWERY,2027-01-02,90420,25:00:00,complete,clock set back'
expect_text out 'LAUNDRY,2027-01-06,,00:00:00,missing,entries not downloaded'

# Giving every file twice changes nothing.
mv out once
expect_exit 0 "$PROGRAM" daily --csv samples/*.wmp samples/*.wmp
diff once out

expect_exit 0 "$PROGRAM" dial --csv samples/*.wmp
expect_text out '328690,343690,15000,0,intervals lack water'

expect_exit 0 "$PROGRAM" nights --csv samples/*.wmp
diff - out <<END
account,meter,night,flow,liters,note
LAUNDRY,L-2040,2027-01-06,not judged,,entries not downloaded
LAUNDRY,L-2040,2027-01-07,not judged,,entries not downloaded
SCHOOL,S-330,2027-01-04,continuous,1200,
SCHOOL,S-330,2027-01-05,not judged,1040,power loss
SCHOOL,S-330,2027-01-06,continuous,1200,
SCHOOL,S-330,2027-01-07,continuous,1200,
END

echo hello > notes
expect_exit 1 "$PROGRAM" intervals notes
expect_text err "isn't a meter profile"

expect_exit 2 "$PROGRAM" intervals missing
expect_text err 'no such file or folder'

# No command loses its output in silence, or with any code but 2.
if [ -w /dev/full ]; then
  for arguments in 'sample samples' 'daily samples/school.wmp'; do
    expect_exit 2 sh -c "\"\$PROGRAM\" $arguments > /dev/full"
    expect_text err 'the disk is full'
  done
fi

expect_exit 0 "$PROGRAM" --help
expect_text out usage
