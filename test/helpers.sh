# What the scripts in this folder share.

# Runs the program, saves what it prints in the files out and err, and checks its exit code.
expect_exit() {
  expected=$1
  shift
  code=0
  "$PROGRAM" "$@" > out 2> err || code=$?
  if [ "$code" != "$expected" ]; then
    echo "$1 $2: expected exit code $expected, but got $code: $(head -n 3 err)"
    exit 1
  fi
}

expect_equal() {
  [ "$1" = "$2" ] || { echo "expected '$2', but got '$1'"; exit 1; }
}

count() { grep -c -- "$1" "$2" || true; }
