#!/bin/sh
# Tries the built program, $PROGRAM, on real files and streams. It runs in an empty folder.
set -eu

# check CODE OUTPUT ERRORS ARGUMENTS... expects exactly that. OUTPUT and ERRORS are printf formats.
check() {
  expected_code=$1
  printf "$2" > expected.out
  printf "$3" > expected.err
  shift 3
  code=0
  "$PROGRAM" "$@" > out 2> err || code=$?
  [ "$code" = "$expected_code" ] || { echo "$*: exit code $code: $(cat err)"; exit 1; }
  diff expected.out out
  diff expected.err err
}

printf 'tea | 321-5, 324-328, 329\nchai | see tea\n' > book.idx
index='chai. See tea\ntea, 321–28, 329\n'
check 0 "$index" '' book.idx
check 0 "$index" '' "$PWD/book.idx"
check 0 "$index" '' < book.idx
cat book.idx | check 0 "$index" '' /dev/stdin
ln -s book.idx link
check 0 "$index" '' link

check 2 '' 'usage: backindex [options] [FILE]\n' --help
check 3 '' 'missing: absent\n' absent
check 3 '' 'missing: no/such/file\n' no/such/file
check 3 '' 'missing: \n' ''
check 3 '' 'missing: a\377\n' "$(printf 'a\377')"
check 3 '' 'unreadable: .\n' .
check 3 '' 'unreadable: -\n' < .

# One byte over the limit is too large, even though its first line is malformed.
head -c 16777216 /dev/zero | tr '\0' '#' > largest
check 0 '' '' largest
cat largest | check 0 '' ''
{ printf x; cat largest; } > over
check 1 '' 'too large\n' over
cat over | check 1 '' 'too large\n'

# Byte order marks count toward the limit, on the first line or a later one.
mark=$(printf '\357\273\277')
{ printf '%s\n%s' "$mark" "$mark"; head -c 16777209 largest; } > marked
check 0 '' '' marked
printf '#' >> marked
check 1 '' 'too large\n' marked
cat marked | check 1 '' 'too large\n'

if [ -w /dev/full ]; then
  code=0
  "$PROGRAM" book.idx > /dev/full 2> err || code=$?
  [ "$code" = 5 ]
  echo 'unwritable: standard output' | diff - err
fi
