# What the scripts share. This file has no #! line, so it isn't run as a test.

# Runs the program with these arguments and redirections, as a shell would read them. It sets $command
# and $code, and leaves what's printed in the files out and err.
run() {
  command=$1
  code=0
  sh -c "\"\$0\" $command" "$PROGRAM" > out 2> err || code=$?
}

# Fails the test, for what the last command did.
wrong() { echo "$command: $1"; exit 1; }

# Takes an exit code, and what to run.
expect_exit() {
  run "$2"
  [ "$code" = "$1" ] || wrong "expected exit code $1, but got $code: $(cat err)"
}

# Takes a file, and some text that it has to have.
expect_text() { grep -qF -- "$2" "$1" || wrong "expected '$2' in $1, but got: $(cat "$1")"; }
