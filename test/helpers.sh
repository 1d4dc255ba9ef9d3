# What the scripts share. It has no #! line, so it isn't run as a test.

# Runs a command, and expects it to exit with 2, print nothing and give this message.
expect_refusal() {
  message=$1
  shift
  expect_exit 2 "$@" > output
  test ! -s output
  printf 'deferrals: %s\n' "$message" | diff - error
}

# Runs a command on a full disk, and expects it to exit with 3 and report only that.
expect_full_disk() {
  [ -w /dev/full ] || return 0
  expect_exit 3 "$@" > /dev/full
  grep -q '^deferrals: the output is incomplete: .*the disk is full' error
  test "$(wc -l < error)" -eq 1
}

# Runs a command with its messages going to the file `error`, and expects this exit code.
expect_exit() {
  wanted=$1
  shift
  status=0
  "$@" 2> error || status=$?
  test "$status" = "$wanted"
}
