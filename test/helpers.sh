# What run.sh and replay.sh share. The output of the program's last run is in the file `out`.

fail() { echo "$*"; exit 1; }

# Runs the built program, $PROGRAM, which has to succeed, and shouldn't take over a few seconds.
# The arguments go in a file, since a run at the end of a pipe can't set a variable.
run() {
  echo "$*" > arguments
  timeout 60 "$PROGRAM" "$@" > out || fail "with '$*', it exited with $?"
}

# Prints the first figure in the report's row that has this label.
figure() { sed -n "s/^  $1  *\([0-9][0-9,]*\).*/\1/p" out | tr -d ,; }

# Takes the same arguments as `test`, and shows the last run if they don't hold.
expect() {
  test "$@" || { cat out; fail "with '$(cat arguments)', expected $*"; }
}
