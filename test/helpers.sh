# What the shell scripts here share. With no #! line, this file isn't run as a test.

expect_equal() {
  [ "$1" = "$2" ] || { echo "expected '$2', but got '$1'"; exit 1; }
}

# Prints each document in ix that has a phrase, with its number of matches.
count() { "$PROGRAM" ix search --count "$1" | tr '\t' ' '; }
