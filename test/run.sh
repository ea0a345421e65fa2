#!/bin/sh
# Runs the built program, $PROGRAM, on the kinds of file that only a real disk has.
set -eu

# Runs the program, and checks its exit code and that it printed some text.
expect() {
  expected_code=$1
  text=$2
  shift 2
  code=0
  "$PROGRAM" "$@" > out 2>&1 || code=$?
  if [ "$code" != "$expected_code" ] || ! grep -qF -- "$text" out; then
    echo "$*: expected exit code $expected_code and '$text', but got $code: $(head -c 500 out)"
    exit 1
  fi
}

mkdir c
echo 'one = ["a.toml"]' > c/order.toml
echo 'two = ["b.toml"]' >> c/order.toml
echo 'timeout = "integer"' > c/schema.toml
echo 'timeout = 5' | tee c/a.toml c/target.toml outside.toml > /dev/null

expect 0 usage --help

ln -s target.toml c/b.toml
expect 0 'no problems' c check

ln -sf a.toml c/b.toml
expect 1 'b.toml: is the same file as a.toml' c check
expect 1 'b.toml: is the same file as a.toml' c explain one
expect 1 'a.toml: is the same file as b.toml' c explain two

ln -f c/a.toml c/b.toml
expect 1 'b.toml: is the same file as a.toml' c check
expect 1 'b.toml: is the same file as a.toml' c explain one
expect 1 'a.toml: is the same file as b.toml' c explain two

ln -sf ../outside.toml c/b.toml
expect 1 "b.toml: can't be read" c check

ln -sf gone.toml c/b.toml
expect 1 "b.toml: can't be read" c check

rm c/b.toml
mkfifo c/b.toml
expect 1 "b.toml: can't be read" c check
