#!/bin/sh
# Tests the output and exit codes of the built program, $PROGRAM. It runs in an empty folder.
set -eu

office="$(dirname "$0")/../examples/office.plan"

# Runs a command, saves what it prints in the files out and err, and checks its exit code.
expect_exit() {
  expected_code=$1
  shift
  code=0
  "$@" > out 2> err || code=$?
  if [ "$code" != "$expected_code" ]; then
    echo "$*: expected exit code $expected_code, but got $code: $(cat err)"
    exit 1
  fi
}

expect_text() {
  grep -qF -- "$2" "$1" || { echo "expected '$2' in $1, but got: $(cat "$1")"; exit 1; }
}

# The store room is 3 m square, so it holds 15 by 15 points, and nobody can get out of it.
expect_exit 1 "$PROGRAM" "$office" --svg office.svg
python3 -c 'import xml.dom.minidom as dom; dom.parse("office.svg")'
expect_text out 'unreachable   100,100 to 2900,100 (15 points)'
expect_text out ' 225  FAIL'

# With its rooms named, the report says which ones fail, and the picture is still well formed.
{ cat "$office"; echo; cat "$(dirname "$office")/office.rooms"; } > named.plan
expect_exit 1 "$PROGRAM" named.plan --svg named.svg
python3 -c 'import xml.dom.minidom as dom; dom.parse("named.svg")'
expect_text named.svg '>Store room</text>'
expect_text out 'Archive: All exits open'
grep -q '^Store room  *All exits open .* 225  FAIL$' out

# README.md's way to join a plan and its rooms loses no room, however the plan ends.
join=$(grep '^    .*examples/office.rooms.*|' "$(dirname "$0")/../README.md")
mkdir examples tmp
ln -s "$PROGRAM" tmp/escape
echo 'room Boiler: 5000,0 7000,2000 limit 3000' > examples/office.rooms
floor='floor 0,0 12000,8000\nexit A 0,4000\nexit B 12000,4000\nlimit 20000\ngrid 1000'
for comment in ' # last' '\n#' ''; do
  for ending in '' '\n' '\r' '\r\n'; do
    printf "$floor$comment$ending" > examples/office.plan
    expect_exit 1 sh -c "$join"
    expect_text out Boiler
  done
done

# A device can't be written in pieces, as a file is.
expect_exit 1 "$PROGRAM" "$office" --svg /dev/null

# Another program can take the picture through a pipe.
mkfifo pipe.svg
timeout 60 cat pipe.svg > piped.svg &
reader=$!
trap 'kill "$reader" 2> /dev/null || true' EXIT
expect_exit 1 "$PROGRAM" "$office" --svg pipe.svg
wait "$reader"
trap - EXIT
cmp office.svg piped.svg

# A picture that goes down a pipe is in metres too.
"$PROGRAM" "$office" --metres --svg /dev/stdout | cat > out
expect_text out '>limit 25.0 m<'
expect_text out '>32.1 m<'

# However a plan gets to the program, and whatever name --svg has for its file, the file is kept.
lost=0
for command in \
  '"$PROGRAM" own.plan --svg "$1"' \
  '"$PROGRAM" /dev/stdin --svg "$1" < own.plan' \
  '"$PROGRAM" --svg "$1" < own.plan' \
  '"$PROGRAM" --svg "$1" <> own.plan' \
  'cat own.plan | "$PROGRAM" --svg "$1"' \
  'sed "s/^grid .*/grid 500/" own.plan | "$PROGRAM" --svg "$1"'
do
  for name in own.plan "$PWD/own.plan" soft.svg hard.svg; do
    cat "$office" > own.plan
    ln -sf own.plan soft.svg
    ln -f own.plan hard.svg
    code=0
    sh -c "$command" sh "$name" > out 2> err || code=$?
    if [ "$code" != 2 ] || ! grep -q 'would overwrite' err || ! cmp -s "$office" "$name"; then
      echo "$command, with $name: exit code $code: $(cat err)"
      lost=$((lost + 1))
    fi
  done
done
[ "$lost" = 0 ] || { echo "the plan wasn't kept in $lost cases"; exit 1; }

# Nor is a file changed by way of a stream that leads to it.
echo notes > notes
expect_exit 2 sh -c '"$PROGRAM" "$1" --svg /dev/stdout >> notes' sh "$office"
expect_text err "the picture would overwrite a file that isn't a picture"
echo notes | cmp - notes

# The picture replaces a report that's redirected to its own file.
expect_exit 1 "$PROGRAM" "$office" --svg out
cmp office.svg out

# With its cabinet moved, and more generous limits, the office passes.
sed -e '/^furniture 600,3000/d' -e 's/^\(limit[a-z-]*\) .*/\1 60000/' "$office" > mended.plan
expect_exit 0 "$PROGRAM" mended.plan --summary
expect_text out PASS

printf '\377\n' > binary.plan
expect_exit 2 "$PROGRAM" binary.plan
expect_text err "isn't UTF-8"

expect_exit 0 "$PROGRAM" --help
expect_text out usage
expect_text out --metres
