#!/bin/sh
# Runs the built program, $PROGRAM, on long chains and on inputs near the size limit.
set -eu
export LC_ALL=C

# refuses CODE ARGUMENTS... expects that exit code and no output, and leaves the message in err.
refuses() {
  expected_code=$1
  shift
  code=0
  "$PROGRAM" "$@" > out 2> err || code=$?
  [ "$code" = "$expected_code" ] || { echo "exit code $code: $(head -n 1 err)"; exit 1; }
  [ ! -s out ]
}

# P6: a chain of 100,000 steps prints as written.
awk 'BEGIN { for (i = 0; i < 100000; i++) printf "e%06d | see e%06d\n", i, i + 1 }' > chain
{ cat chain; echo 'e100000 | 1'; } | "$PROGRAM" > out
{ sed 's/ | see/. See/' chain; echo 'e100000, 1'; } | cmp - out

# When the end of the chain leads back to its middle, just the second half is circular.
{ cat chain; echo 'e100000 | see e050000'; } | refuses 4
awk 'BEGIN { for (i = 50000; i <= 100000; i++) printf "circular: e%06d\n", i }' | cmp - err

# Steps in both directions, along a chain that fills the input.
awk 'BEGIN { for (i = 0; i < 465000; i++) printf "%06d|see %06d\n%06d|see %06d\n", i, i + 1, i + 1, i }' > in
refuses 4 in
awk 'BEGIN { for (i = 0; i <= 465000; i++) printf "circular: %06d\n", i }' | cmp - err

# A chain that fills the input, by subentries and `see also`. Its one page is at the far end.
awk 'BEGIN { for (i = 0; i < 500000; i++) printf "%06d>a>b>c|see also %06d\n", i, i + 1 }' > chain
{ cat chain; echo '500000|1'; } | "$PROGRAM" > out
awk 'BEGIN {
  for (i = 0; i < 500000; i++) printf "%06d\n  a\n    b\n      c. See also %06d\n", i, i + 1
  print "500000, 1"
}' | cmp - out

# With no page, and its end leading back to its middle, just the second half is circular.
{ cat chain; echo '500000|see 250000'; } | refuses 4
awk 'BEGIN {
  for (i = 250000; i < 500000; i++)
    printf "circular: %06d\ncircular: %06d: a\ncircular: %06d: a: b\ncircular: %06d: a: b: c\n", i, i, i, i
  print "circular: 500000"
}' | cmp - err

# Over five million entries, six levels deep and in descending order.
awk 'BEGIN { for (i = 882999; i >= 0; i--) printf "%06d>a>b>c>d>e|1\n", i }' | "$PROGRAM" > out
awk 'BEGIN {
  for (i = 0; i < 883000; i++) printf "%06d\n  a\n    b\n      c\n        d\n          e, 1\n", i
}' | cmp - out

# Goes on to another page of a list. One of three digits needs a space after its comma.
next_page='function next_page(page) { return (length(page "") == 3 ? ", " : ",") page }
'

# One line with every page twice, in descending order.
awk "$next_page"'BEGIN { printf "a|1"; for (i = 999999; i > 0; i--) printf "%s%s", next_page(i), next_page(i) }' | "$PROGRAM" > out
awk 'BEGIN { printf "a"; for (i = 1; i <= 999999; i++) printf ", %d", i; print "" }' | cmp - out

# One entry with 600,000 targets.
awk 'BEGIN { for (i = 599999; i >= 0; i--) printf "a|see also %06d\n%06d|1\n", i, i }' | "$PROGRAM" > out
awk 'BEGIN {
  for (i = 0; i < 600000; i++) printf "%06d, 1\n", i
  printf "a. See also 000000"
  for (i = 1; i < 600000; i++) printf "; %06d", i
  print ""
}' | cmp - out

# A fault on the last of over two million lines is blamed on that line, ahead of any output.
awk 'BEGIN { for (i = 0; i < 1200000; i++) printf "%d|1\r\n\n", i }' > valid
check_last_line() {
  { cat valid; printf '%s' "$1"; } | refuses "$2"
  echo "$3: line 2400001" | cmp - err
}
check_last_line '0|1-1' 1 'malformed'
check_last_line '0|see 1' 4 'conflict'
check_last_line 'a|see 1200000' 4 'unknown target'

# Headings of 3 MB, with escapes and odd spacing, that differ only in their last letters.
long() { WORD=$1 awk 'BEGIN { for (i = 0; i < 500000; i++) printf "%s", ENVIRON["WORD"] }'; }
written=$(long 'x\>y  ')
heading=$(long 'x>y ')
printf '%sB | 2\n%sa | see %sB\n' "$written" "$written" "$written" | "$PROGRAM" > out
printf '%sa. See %sB\n%sB, 2\n' "$heading" "$heading" "$heading" | cmp - out

# Over five million byte order marks at the start of one line, and then a million marked lines.
awk 'BEGIN { print "a|1"; for (i = 0; i < 5592000; i++) printf "\357\273\277"; print "a|2" }' | "$PROGRAM" > out
echo 'a, 1, 2' | cmp - out
awk 'BEGIN { for (i = 999999; i > 0; i--) printf "\357\273\277\357\273\277a|%d\n", i }' | "$PROGRAM" > out
awk 'BEGIN { printf "a"; for (i = 1; i <= 999999; i++) printf ", %d", i; print "" }' | cmp - out

# Every other page is main, and cuts up one long range.
awk 'BEGIN { printf "a|1-999999"; for (i = 999998; i > 0; i -= 2) printf ",*%d*", i }' | "$PROGRAM" > out
awk 'BEGIN { printf "a, 1"; for (i = 2; i < 999999; i += 2) printf ", *%d*, %d", i, i + 1; print "" }' | cmp - out

# A million plain pages, and a million main ones that leave nothing of them.
awk 'BEGIN { printf "a|1"; for (i = 999999; i > 0; i--) printf ",*%d*,%d", i, i }' | "$PROGRAM" > out
awk 'BEGIN { printf "a"; for (i = 1; i <= 999999; i++) printf ", *%d*", i; print "" }' | cmp - out

# Many entries whose ranges are as long as can be, which mustn't be taken page by page.
awk 'BEGIN { for (i = 0; i < 260000; i++) printf "%06d|1-999999,*2-999998*,1-999999f,1nn1-999999,i-mmmcmxcixt\n", i }' | "$PROGRAM" > out
awk 'BEGIN {
  for (i = 0; i < 260000; i++) printf "%06d, i–mmmcmxcixt, 1, 1–999999f, 1nn1–999999, *2–999998*, 999999\n", i
}' | cmp - out

# Each of 400,000 pages has every kind of place, in the opposite order.
awk "$next_page"'BEGIN { printf "a|1"; for (i = 400000; i > 0; i--) printf "%sn1%sn,%dt,%df,%d", next_page(i), next_page(i), i, i, i }' | "$PROGRAM" > out
awk 'BEGIN { printf "a"; for (i = 1; i <= 400000; i++) printf ", %d, %df, %dt, %dn, %dn1", i, i, i, i, i; print "" }' | cmp - out

# Eight million roman pages, and then one numeral that fills the input.
awk 'BEGIN { printf "a|m"; for (i = 0; i < 2790000; i++) printf ",x,v,i" }' | "$PROGRAM" > out
echo 'a, i, v, x, m' | cmp - out
{ printf 'a|'; head -c 16777214 /dev/zero | tr '\0' m; } | refuses 1
echo 'malformed: line 1' | cmp - err

# Every range from a six-digit page to the next, printed in two-digit and then read back. Those that
# run into another hundred keep more digits. Odd and even starts are apart, so that nothing merges.
awk 'BEGIN { for (i = 999998; i >= 100000; i--) printf "%d|%d-%d\n", i % 2, i, i + 1 }' > in
"$PROGRAM" --ranges two-digit in > out
awk 'BEGIN {
  for (odd = 0; odd <= 1; odd++) {
    printf "%d", odd
    for (i = 100000 + odd; i < 999999; i += 2) {
      unit = 100
      while (int(i / unit) != int((i + 1) / unit)) unit *= 10
      printf ", %d–%02d", i, (i + 1) % unit
    }
    print ""
  }
}' | cmp - out
"$PROGRAM" --ranges full in > whole
sed 's/,/|/' out | "$PROGRAM" --ranges full | cmp - whole
