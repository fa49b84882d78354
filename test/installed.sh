#!/bin/sh
# Adds this package to another, as README.md says to. That one has to be able to offer each of the
# map's calls, and mustn't be able to reach a leaf or make a handle outside a map. It also
# runs the README's examples.
set -eu

splitmap=$PWD
caller=$(mktemp -d)
trap 'rm -rf "$caller"' EXIT
cd "$caller"

stet new . package empty --name tally
# This reports a failure until the package is trusted.
stet add "$splitmap" local/splitmap || true
sed 's/^package local\/splitmap .*/& trusted/' package.stet > trusted
mv trusted package.stet

cat > tally.stet <<'END'
pub module

import local/splitmap { Batch, BatchFailure, Handle, Overflow, Shape, Snapshot }

pub fn handle() -> Handle { Handle.new() }

pub fn get(edit words: Handle) -> Int? { words.get("a") }

pub fn put(edit words: Handle) -> Int? { words.put("a", 1) }

pub fn add(edit words: Handle) -> Int fails Overflow { words.add("a", 1) }

pub fn remove(edit words: Handle) -> Int? { words.remove("a") }

pub fn apply(edit words: Handle) -> List<Int?> fails BatchFailure {
  var batch = Batch.new()
  batch.merge("a", "b")
  words.apply(batch)
}

pub fn range(edit words: Handle) -> Snapshot { words.range("a") }

pub fn with_prefix(edit words: Handle) -> Snapshot { words.with_prefix("a") }

pub fn page(edit words: Handle) -> Snapshot { words.range("a", limit: 50) }

pub fn shape() -> Shape { splitmap.shape() }
END

# This writes the `uses` lists that a package's functions need.
stet check --fix

# Runs the first example under a heading, and compares what it prints.
check_example() {
  mkdir example
  awk -v heading="## $1" '$0 == heading { in_section = 1 }
    is_code && /^```/ { exit }
    is_code { print }
    in_section && /^```stet/ { is_code = 1 }' "$splitmap/README.md" > example/main.stet
  stet build example/main.stet --dev -o tmp/example
  if [ "$(tmp/example)" != "$(printf "$2")" ]; then
    echo "README.md's example under '$1' doesn't print what it says"
    exit 1
  fi

  rm -r example
}

check_example "Counting words" 'still 1\nstood 2\ntern 1'
check_example "Reading page by page" 'gull heron\nibis tern\nwren'
check_example "Changing several words in one step" 'receive 2\nwe 2'

mkdir stray
cat > stray/main.stet <<'END'
import local/splitmap { Handle }

fn main() { _ = Handle.new() }
END

if stet build stray/main.stet --dev -o tmp/stray > refusal 2>&1 || ! grep -q no-provider refusal; then
  cat refusal
  echo "a handle could be made outside any map"
  exit 1
fi

rm -r stray

echo 'pub fn meddle() uses splitmap.Slots { splitmap.Slots.reset_score(1) }' >> tally.stet
if stet check > refusal 2>&1 || ! grep -q not-listed refusal; then
  cat refusal
  echo "a caller wasn't refused the use of a leaf"
  exit 1
fi
