# What the shell scripts share.

# Waits up to $patience seconds for a test to pass.
patience=20
wait_for() {
  for _ in $(seq $((patience * 20))); do
    if "$@"; then return; fi
    sleep 0.05
  done
  echo "still not true: $*"
  exit 1
}

status_has() { "$PROGRAM" status "$1" 2> /dev/null | grep -q "$2"; }
