#!/bin/sh
# Tests the output and exit codes of the built program, $PROGRAM. It runs in an empty folder.
set -eu

# Runs a command, saves what it prints in the files out and err, and checks its exit code.
expect_exit() {
  expected_code=$1
  shift
  code=0
  "$@" > out 2> err || code=$?
  if [ "$code" != "$expected_code" ]; then
    echo "$*: expected exit code $expected_code, but got $code: $(cat err)"
    exit 1
  fi
}

expect_text() {
  grep -qF -- "$2" "$1" || { echo "expected '$2' in $1, but got: $(cat "$1")"; exit 1; }
}

printf 'Content-Type: text/html\n\n<p>Soup</p>' > soup.eml
mkdir soup  # An empty folder will do.
expect_exit 0 "$PROGRAM" soup.eml soup
expect_text soup/note.html '<p>Soup</p>'

expect_exit 3 "$PROGRAM" soup.eml soup
expect_exit 2 "$PROGRAM" lost.eml lost
expect_text err 'no such file or folder'

expect_exit 0 "$PROGRAM" --help
expect_text out usage

# This stands in for the desktop. Like a browser, it's still running when the program has ended.
mkdir desktop
for opener in xdg-open open; do
  printf '#!/bin/sh\nsleep 2\ncp "$1" shown.part && mv shown.part shown\n' > "desktop/$opener"
  chmod +x "desktop/$opener"
done

expect_exit 0 env PATH="$PWD/desktop:$PATH" "$PROGRAM" --open soup.eml -- '-my soup'
for _ in $(seq 30); do [ -e shown ] || sleep 1; done
cmp shown './-my soup/note.html'
