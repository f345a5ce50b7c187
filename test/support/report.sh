# How a script reports what's wrong with $output. It carries on, and ends with `exit $status`.
status=0

complain() {
  printf '%s\n%s\n\n' "$1" "$output" >&2
  status=1
}

# Prints the code of each error that the compiler gave in $output.
error_codes() {
  echo "$output" | sed -n 's/.*: error: \([a-z-]*\):.*/\1/p'
}
