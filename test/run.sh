#!/bin/sh
# Runs README.md's example with the built program, $PROGRAM. It runs in an empty folder.
set -eu
project=$(dirname "$0")/..

# Runs a command, saves what it prints in the files out and err, and checks its exit code.
expect_exit() {
  expected_code=$1
  shift
  code=0
  "$@" > out 2> err || code=$?
  if [ "$code" != "$expected_code" ]; then
    echo "$*: expected exit code $expected_code, but got $code: $(cat err)"
    exit 1
  fi
}

expect_text() {
  grep -qF -- "$2" "$1" || { echo "expected '$2' in $1, but got: $(cat "$1")"; exit 1; }
}

expect_exit 0 "$PROGRAM" target --outputs 12 --zone-width 128 -o target.ppm
python3 "$project/demo/camera.py" target.ppm .

expect_exit 0 "$PROGRAM" calibrate target.scan -t target.ppm -o camera.json
expect_text out 'delays in lines: red 0, green 4, blue 8'

expect_exit 1 "$PROGRAM" assemble zipper.scan -p camera.json -o zipper.pam
expect_text out 'picture: 512 x 408, with 25 incomplete rows'
expect_text out 'has bit 5 stuck high on 397 of lines 0-399'
expect_text out 'lost: lines 250-252'

expect_exit 1 "$PROGRAM" frames zipper.scan -p camera.json -o frames \
  --height 128 --overlap 8 --rows 200-300
expect_text out 'frames: 2 of 4 saved'
expect_text out 'frame-000002.png: rows 240-367; 9 incomplete; lost lines; faulty outputs 5'

expect_exit 3 "$PROGRAM" calibrate zipper.scan -t target.ppm -o camera.json

expect_exit 2 "$PROGRAM" assemble missing.scan -p missing.json -o tape.pam
expect_text err 'no such file or folder'

expect_exit 0 "$PROGRAM" --help
expect_text out usage
