#!/bin/sh
# Runs the built demo on real files, for its exit codes and for what it writes to each stream.
set -eu

folder=$(mktemp -d)
trap 'rm -rf "$folder"' EXIT
stet build demo/main.stet -o "$folder/demo"
cd "$folder"

# Takes the exit code, the output and the errors that are expected, and then the demo's arguments.
check() {
  printf "$2" > expected_output
  printf "$3" > expected_errors
  expected_code=$1
  shift 3

  code=0
  ./demo "$@" > output 2> errors || code=$?
  if ! diff expected_output output || ! diff expected_errors errors || [ $code != $expected_code ]; then
    echo "demo $*: it exited with $code, and should give $expected_code and what's marked <"
    exit 1
  fi
}

echo "don't stop2go well-known Don't" > words.txt
check 0 'don 4\ngo 2\nknown 2\nstop 2\nt 4\nwell 2\n' '' "" words.txt words.txt
check 0 '' '' "don'" words.txt words.txt
check 2 '' 'usage: demo PREFIX TRANSCRIPT...\n' don
check 1 '' 'error: "missing.txt": no such file or folder\n' "" words.txt missing.txt
