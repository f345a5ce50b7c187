# Makes a new program that has added the package as README.md says, and moves into its folder.
# A file in this project won't do for that, since the compiler lets it do more with the package's
# types than it lets a user, such as print them by their parts.
. test/support/report.sh

project=$PWD
work=$(mktemp -d) || exit 1
trap 'rm -rf "$work"' EXIT

# Runs src/main.stet, which has to print just $2.
expect_printed() {
  if ! output=$(stet run 2>&1); then
    complain "$1 doesn't build or run:"
  elif [ "$output" != "$2" ]; then
    complain "$1 should print:
$2
But it prints:"
  fi
}

add_package() {
  # The package is added from a copy, since other scripts are changing tmp/ meanwhile.
  mkdir "$work/capdir" || return
  for name in *; do
    [ "$name" = tmp ] || cp -R "$name" "$work/capdir" || return
  done

  stet new "$work/host" tool empty && cd "$work/host" && stet add ../capdir local/capdir &&
    echo "  may use Random" >>package.stet
}

output=$(add_package 2>&1) && cd "$work/host" || {
  complain "The package can't be added to a new program:"
  exit 1
}
