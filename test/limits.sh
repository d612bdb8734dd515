# The scripts that time the program read this in. It has no #! line, so it isn't run by itself.

# run_within SECONDS [FILE...] runs the files, or else standard input, with --quiet, and saves the
# replies in the file out. The limit is on processor time, so that it doesn't matter what else the
# machine is doing.
run_within() {
  (ulimit -t "$1"; shift; "$PROGRAM" --quiet "$@") > out
}
