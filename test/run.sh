#!/bin/sh
# Tests the output and exit codes of the built program, $PROGRAM. It runs in an empty folder.
set -eu

# Runs a command, saves what it prints in the files out and err, and checks its exit code.
expect_exit() {
  expected_code=$1
  shift
  code=0
  "$@" > out 2> err || code=$?
  if [ "$code" != "$expected_code" ]; then
    echo "$*: expected exit code $expected_code, but got $code: $(cat err)"
    exit 1
  fi
}

expect_text() {
  grep -qF -- "$2" "$1" || { echo "expected '$2' in $1, but got: $(cat "$1")"; exit 1; }
}

printf 'Content-Type: text/html\n\n<p>Soup</p>' > soup.eml
mkdir soup  # An empty folder will do.
expect_exit 0 "$PROGRAM" soup.eml soup
expect_text soup/note.html '<p>Soup</p>'

expect_exit 3 "$PROGRAM" soup.eml soup
expect_exit 2 "$PROGRAM" lost.eml lost
expect_text err 'no such file or folder'

# Nothing of the user's is replaced, even by way of a link.
mkdir mine
echo 'my own words' > mine/note.html
ln -s mine shortcut
for taken in mine mine/note.html shortcut soup.eml .; do
  expect_exit 3 "$PROGRAM" soup.eml "$taken"
done
expect_text mine/note.html 'my own words'
expect_text soup.eml '<p>Soup</p>'
[ -L shortcut ] && [ "$(ls -A mine)" = note.html ] || { echo "the user's files changed"; exit 1; }

# Exports a note with the widest umask, and checks the modes of its folder and its two files.
expect_modes() {
  (umask 0 && "$PROGRAM" soup.eml "$1" > out)
  modes=$(ls -ld "$1" "$1"/* | cut -c1-10 | tr '\n' ' ')
  [ "$modes" = "$2 -rw------- -rw------- " ] || { echo "$1 has the modes $modes"; exit 1; }
}

expect_modes private drwx------
mkdir -m 755 listed
expect_modes listed drwxr-xr-x

if [ -w /dev/full ]; then
  expect_exit 3 sh -c '"$PROGRAM" soup.eml unprinted > /dev/full'
  expect_text err "the note is saved, but its report can't be printed"
  expect_text unprinted/note.html '<p>Soup</p>'
fi

expect_exit 2 "$PROGRAM" soup.eml
expect_exit 0 "$PROGRAM" --help
expect_text out usage

# This stands in for the desktop. Like a browser, it's still running when the program has ended.
mkdir desktop
for opener in xdg-open open; do
  printf '#!/bin/sh\nsleep 2\ncp "$1" shown.part && mv shown.part shown\n' > "desktop/$opener"
  chmod +x "desktop/$opener"
done

expect_exit 0 env PATH="$PWD/desktop:$PATH" "$PROGRAM" --open soup.eml -- '-my soup'
for _ in $(seq 30); do [ -e shown ] || sleep 1; done
cmp shown './-my soup/note.html'
