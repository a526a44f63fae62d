# For the other scripts to source. With no #! line, it isn't run as a test.

# exits_with CODE COMMAND... runs the command, and fails unless it exits with that code.
exits_with() {
  wanted=$1
  shift
  code=0
  "$@" || code=$?
  if [ "$code" != "$wanted" ]; then
    echo "exited with $code, and not $wanted: $*" >&2
    return 1
  fi
}
