#!/bin/sh
# Tests the output and exit codes of the built program, $PROGRAM. It runs in an empty folder.
set -eu

# Runs a command, saves what it prints in the files out and err, and checks its exit code.
expect_exit() {
  expected_code=$1
  shift
  code=0
  "$@" > out 2> err || code=$?
  if [ "$code" != "$expected_code" ]; then
    echo "$*: expected exit code $expected_code, but got $code: $(cat err)"
    exit 1
  fi
}

expect_text() {
  grep -qF -- "$2" "$1" || { echo "expected '$2' in $1, but got: $(cat "$1")"; exit 1; }
}

printf 'file 9 a.c\ntest 1s quick\nran 2-4 a.c\n' > listing
expect_exit 0 "$PROGRAM" pack listing --out old.map
expect_exit 0 "$PROGRAM" show old.map
diff listing out

# A listing may come through a pipe.
cat listing | expect_exit 0 "$PROGRAM" pack /dev/stdin --out piped.map
cmp old.map piped.map

printf 'remove 3 a.c\ninsert 3-4 a.c\n' > edits
expect_exit 0 "$PROGRAM" carry old.map edits --budget 1s --out new.map
expect_text out 'run 1s quick'
expect_exit 0 "$PROGRAM" show new.map
expect_text out 'ran 2,5 a.c'

# Versions are checked through a pipe too, and so is each cut of an input that has one.
{ echo 'version 1'; cat listing; echo end; } > listing-1
{ echo 'from 1'; cat edits; echo 'to 2'; } > edits-1
cat listing-1 | expect_exit 0 "$PROGRAM" pack /dev/stdin --out 1.map
cat edits-1 | expect_exit 0 "$PROGRAM" carry 1.map /dev/stdin --budget 1s --out 2.map
cat edits-1 | expect_exit 1 "$PROGRAM" carry 2.map /dev/stdin --budget 1s
expect_text err 'version is `2`, but the edits are from `1`'

# Pipes each shorter start of a file into a command, which mustn't replace 2.map.
expect_cuts_refused() {
  whole=$1
  shift
  cp 2.map kept.map
  for size in $(seq 0 $(($(wc -c < "$whole") - 1))); do
    head -c "$size" "$whole" | expect_exit 1 "$PROGRAM" "$@" --out 2.map
    expect_text err 'cut short'
    test ! -s out
    cmp 2.map kept.map
  done
}

expect_cuts_refused listing-1 pack /dev/stdin
expect_cuts_refused edits-1 carry 1.map /dev/stdin --budget 1s

"$PROGRAM" show 2.map | expect_exit 0 "$PROGRAM" pack /dev/stdin --out again.map
cmp 2.map again.map

# A rerun's listing may come through a pipe too. The new lines are then covered.
printf 'version 2\nfile 10 a.c\nretire quick\ntest 2s slow\nran 3-5 a.c\nend\n' > rerun-2
cat rerun-2 | expect_exit 0 "$PROGRAM" refresh again.map /dev/stdin --out refreshed.map
expect_text out 'lost a.c: 2'
expect_text out 'covered lines: 3 of 10, with 2 gained and 1 lost'
expect_exit 0 "$PROGRAM" show refreshed.map
grep -v retire rerun-2 | diff - out
cat rerun-2 | expect_exit 1 "$PROGRAM" refresh 1.map /dev/stdin
expect_text err 'version is `1`, but the listing is from `2`'
expect_cuts_refused rerun-2 refresh again.map /dev/stdin

# Another name for an input is still that input.
ln -s old.map link.map
expect_exit 2 "$PROGRAM" carry old.map edits --budget 1s --out link.map
expect_text err "can't be one of the inputs"
expect_exit 2 "$PROGRAM" refresh old.map listing --out link.map
expect_text err "can't be one of the inputs"

head -c 30 old.map > cut.map
expect_exit 1 "$PROGRAM" carry cut.map edits --budget 1s
expect_text err 'the map is damaged'

# What's shown of a map that's damaged halfway doesn't replace it, even through a pipe.
{ echo 'file 9 a.c'; seq 5000 | sed 's/.*/test 1s t&\nran 2-4 a.c/'; } > many
expect_exit 0 "$PROGRAM" pack many --out sound.map
cp sound.map damaged.map
printf '\377' | dd of=damaged.map bs=1 seek=20000 conv=notrunc status=none
cp damaged.map kept.map
expect_exit 1 "$PROGRAM" show damaged.map
expect_text err "doesn't match its checksum"
for command in pack 'refresh sound.map'; do
  "$PROGRAM" show damaged.map 2> /dev/null |
    expect_exit 1 "$PROGRAM" $command /dev/stdin --out damaged.map
  test ! -s out
  cmp damaged.map kept.map
done

# That map's listing is more than a pipe holds, so `show` notices that its reader has gone.
{ "$PROGRAM" show sound.map || echo $? > code; } | true
expect_text code 141

expect_exit 0 "$PROGRAM" pack listing --out /dev/null
expect_exit 0 "$PROGRAM" refresh old.map listing --out /dev/null

expect_exit 2 "$PROGRAM" show missing
expect_text err 'no such file or folder'

expect_exit 0 "$PROGRAM" --help
expect_text out usage
