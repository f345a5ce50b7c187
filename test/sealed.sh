#!/bin/sh
# Tries to forge, look into and print a Dir, a Tree, a Trial and an Owner, from a program that
# imports the package. A test can't do this, since the compiler has to refuse most of these programs.
set -u
. test/support/report.sh

mkdir -p tmp
work=$(mktemp -d tmp/sealed.XXXXXX) || exit 1
trap 'rm -rf "$work"' EXIT

# Writes a program that runs the statement $1, and has the declarations $2.
write_program() {
  cat >"$work/misuse.stet" <<END
import capdir
import json

${2:-}

fn main() {
  var tree = capdir.Tree.new(:stay_inside)
  dir = tree.root()
  with capdir.Folders = edit tree { dir.write("secret", "keep out") }
  trial = tree.trial(dir)
  owner = tree.owner()
  $1
}
END
}

# The error has to be $1 and no other, so that a slip in this script can't pass for a refusal.
expect_refused() {
  write_program "$2" "${3:-}"
  if output=$(stet check "$work/misuse.stet" 2>&1); then
    complain "This compiles: $2"
  elif [ "$(error_codes | sort -u)" != "$1" ]; then
    complain "This isn't refused as $1: $2"
  fi
}

for each in dir:Dir:key tree:Tree:volume trial:Trial:recording owner:Owner:key; do
  IFS=: read -r value type field <<END
$each
END

  expect_refused private-field "_ = $value.$field"
  expect_refused private-field "_ = capdir.$type { $field: $value.$field }"
  expect_refused not-printable "Console.print(\"{$value}\")"
  expect_refused not-comparable "_ = $value == $value"
  expect_refused not-yours "Leak.send($value)" "port Leak { send(value: capdir.$type) }"
  expect_refused unmet-trait "_ = json.encode(Saved { value: $value })" \
    "data Saved is json.Json { value: capdir.$type }"

  # `trace` compiles, and it shows even private fields unless they're sealed.
  write_program "trace($value)"
  output=$(stet run "$work/misuse.stet" 2>&1 | grep "^$value = ")
  if [ "$output" != "$value = $type { $field: Hidden }" ]; then
    complain "A trace of a $type doesn't show just its seal:"
  fi
done

# Nor can a handle be told from another as a key, or be carried out in a failure.
expect_refused unmet-trait "_ = Set.of([dir])"
expect_refused unmet-trait "fail Leak { dir }" "data Leak { dir: capdir.Dir }"

# A copy would have the same mark, and give the same ids to other folders. Its handles would then
# open those in the original.
expect_refused unmet-trait "_ = copy tree"
expect_refused unmet-trait "_ = copy trial"

# A handle isn't enough to take a plan or to apply one.
expect_refused unknown-member "_ = dir.plan()"
expect_refused unknown-member "_ = dir.apply(trial.plan())"
expect_refused unknown-member "_ = dir.owner()"
expect_refused type-mismatch "_ = capdir.Planning.plan_for(dir)"
expect_refused type-mismatch "_ = capdir.Applying.apply_for(dir, dir, trial.plan())"

exit $status
