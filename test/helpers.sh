# Runs a command, saves what it prints in the files out and err, and checks its exit code.
expect_exit() {
  expected_code=$1
  shift
  code=0
  "$@" > out 2> err || code=$?
  if [ "$code" != "$expected_code" ]; then
    echo "$*: expected exit code $expected_code, but got $code: $(cat err)"
    exit 1
  fi
}

expect_text() {
  grep -qF -- "$2" "$1" || { echo "expected '$2' in $1, but got: $(cat "$1")"; exit 1; }
}

# Runs the program on a board that should take a few seconds at most.
expect_quick() { expect_exit 0 "$PROGRAM" "$@" --seconds 20; }

# Prints a row so many times, and then a blank line.
rows() { for _ in $(seq "$1"); do echo "$2"; done; echo; }

# Prints a 6x6, and then a blank line. Each argument is a square that's taken, numbered from 0.
six_by_six() {
  awk -v taken=" $* " 'BEGIN {
    for (i = 0; i < 36; i++) {
      printf "%s%s", (index(taken, " " i " ") ? "#" : "."), (i % 6 == 5 ? "\n" : "")
    }
    print ""
  }'
}
