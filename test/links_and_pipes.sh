#!/bin/sh
# Runs the built program, $PROGRAM, on links, named pipes and modes, as only a real disk has them.
set -eu

# Runs the program, and checks its exit code and that it printed some text.
expect() {
  expected_code=$1
  text=$2
  shift 2
  code=0
  "$PROGRAM" "$@" > out 2>&1 || code=$?
  if [ "$code" != "$expected_code" ] || ! grep -qF -- "$text" out; then
    echo "$*: expected exit code $expected_code and '$text', but got $code: $(head -c 500 out)"
    exit 1
  fi
}

mkdir c
echo 'one = ["a.toml"]' > c/order.toml
echo 'two = ["b.toml"]' >> c/order.toml
echo 'timeout = "integer"' > c/schema.toml
echo 'timeout = 5' | tee c/a.toml c/target.toml outside.toml > /dev/null

expect 0 usage --help

ln -s target.toml c/b.toml
expect 0 'no problems' c check

ln -sf a.toml c/b.toml
expect 1 'b.toml: is the same file as a.toml' c check
expect 1 'b.toml: is the same file as a.toml' c explain one
expect 1 'a.toml: is the same file as b.toml' c explain two

ln -f c/a.toml c/b.toml
expect 1 'b.toml: is the same file as a.toml' c check
expect 1 'b.toml: is the same file as a.toml' c explain one
expect 1 'a.toml: is the same file as b.toml' c explain two

ln -sf ../outside.toml c/b.toml
expect 1 "b.toml: can't be read" c check

ln -sf gone.toml c/b.toml
expect 1 "b.toml: can't be read" c check

rm c/b.toml
mkfifo c/b.toml
expect 1 "b.toml: can't be read" c check

rm c/b.toml
ln -s target.toml c/b.toml
expect 1 'b.toml: is the file to edit, but is a symbolic link' c set two timeout 6
expect 1 'b.toml: is the file to edit, but is a symbolic link' c unset two timeout --dry-run
expect 1 'b.toml: is the file to edit, but is a symbolic link' c set two timeout 6 --in b.toml
[ -L c/b.toml ]
cmp c/target.toml outside.toml

chmod 640 c/a.toml
expect 0 'Edited a.toml' c set one timeout 6
[ "$(ls -l c/a.toml | cut -c 1-10)" = -rw-r----- ]

# Root may write any file.
if [ "$(id -u)" != 0 ]; then
  chmod 440 c/a.toml
  expect 1 "a.toml: can't be written" c set one timeout 7
fi

# A link to a folder isn't a link to the file.
mkdir c/sub
cp outside.toml c/sub/a.toml
ln -s sub c/linked
echo 'one = ["linked/a.toml"]' > order.toml
expect 0 'Edited linked/a.toml' c --order order.toml unset one timeout
[ ! -s c/sub/a.toml ]

# A link can't lead out of the folder, even if the command line names it. Its target can be named.
cp c/schema.toml schema.toml
for option in order schema; do
  ln -sf "../$option.toml" c/chosen.toml
  expect 1 "c/chosen.toml: can't be read" c "--$option" c/chosen.toml check
  expect 0 'no problems' c "--$option" "$option.toml" check

  # A link that stays in the folder is followed, and so is one that's outside it.
  ln -sf "$option.toml" c/chosen.toml
  expect 0 'no problems' c "--$option" c/chosen.toml check
  ln -sf "$option.toml" chosen.toml
  expect 0 'no problems' c "--$option" chosen.toml check
done
