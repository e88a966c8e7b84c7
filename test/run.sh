#!/bin/sh
# Tests the output and exit codes of the built program, $PROGRAM. It runs in an empty folder.
set -eu

# Runs a command, saves what it prints in the files out and err, and checks its exit code.
expect_exit() {
  expected_code=$1
  shift
  code=0
  "$@" > out 2> err || code=$?
  if [ "$code" != "$expected_code" ]; then
    echo "$*: expected exit code $expected_code, but got $code: $(cat err)"
    exit 1
  fi
}

expect_text() {
  grep -qF -- "$2" "$1" || { echo "expected '$2' in $1, but got: $(cat "$1")"; exit 1; }
}

cat > line <<'END'
station A Aber | Mouth
station B Bryn | Hill
track A B
service X Cyflym | Express
  stops A B
END

expect_exit 0 "$PROGRAM" line --station A
expect_text out '>Bryn</text>'

expect_exit 0 "$PROGRAM" line --out new/posters
diff out /dev/null
expect_text new/posters/B.svg '<title>Bryn / Hill</title>'

# The network file is safe under another name too.
mkdir kept
cp line kept/B.svg
ln -s kept/B.svg link
expect_exit 2 "$PROGRAM" link --out kept
expect_exit 2 "$PROGRAM" kept/B.svg --out new/../kept
expect_exit 3 "$PROGRAM" kept/B.svg --out unmade/../kept
cmp line kept/B.svg

expect_exit 2 "$PROGRAM" missing --station A
expect_text err 'no such file or folder'

expect_exit 0 "$PROGRAM" --help
expect_text out usage
