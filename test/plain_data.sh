#!/bin/sh
# Checks that a program that has added the package can print and save every type of plain data that
# it offers, and can't print the rest. The plain types are found in capdir.stet, so one that's added
# later is covered too.
set -u
. test/support/host.sh

# An Answer can hold a handle, so it isn't plain.
types=$(sed -nE 's/^pub (type ([A-Za-z]+) =|data ([A-Za-z]+) ).*/\2\3/p' "$project/capdir.stet" |
  grep -vx Answer)
output=$types
echo "$types" | grep -qx Plan || complain "Plan isn't among the types that were found:"

for type in $types; do
  cat >src/main.stet <<END
import bytes { Bytes }
import json { Json }
import local/capdir

pub data Saved is Json, Bytes { value: capdir.$type }

pub fn printed(value: capdir.$type) -> Text { "{value}" }

fn main() {}
END
  output=$(stet check 2>&1) || complain "A user can't both print and save $type:"
done

for type in Dir Owner Tree Trial Answer; do
  cat >src/main.stet <<END
import local/capdir

pub fn printed(value: capdir.$type) -> Text { "{value}" }

fn main() {}
END
  output=$(stet check 2>&1)
  errors=$(error_codes)
  [ "$errors" = not-printable ] || complain "Printing $type isn't refused as not-printable:"
done

exit $status
