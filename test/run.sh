#!/bin/sh
# Tests the output and exit codes of the built program, $PROGRAM. It runs in an empty folder.
set -eu

# Runs the program, saves what it prints in the files out and err, and checks its exit code.
run() {
  expected=$1
  shift
  code=0
  "$PROGRAM" "$@" > out 2> err || code=$?
  [ "$code" = "$expected" ] || { echo "$*: exited with $code, not $expected: $(cat err)"; exit 1; }
}

has_line() {
  grep -qxF -- "$2" "$1" || { echo "expected '$2' in $1, but got: $(tail "$1")"; exit 1; }
}

echo 'ten euros (EUR 10.01)' > wording
run 1 check wording
has_line out '  words:  ten euros = EUR 10.00'
has_line out '  figure: EUR 10.01 = EUR 10.01'

run 2 check missing
has_line err 'agree: missing: no such file or folder'

printf 'Pay **[Words]** (USD 1,200).\r\n' | run 0 fill
printf 'Pay **One Thousand Two Hundred US Dollars** (USD 1,200).\r\n' | cmp - out

# Output that's lost isn't a success, even for a clean wording.
if [ -c /dev/full ]; then
  echo 'ten (10) days' > clean
  for command in check fill; do
    code=0
    "$PROGRAM" "$command" clean > /dev/full 2> err || code=$?
    [ "$code" = 2 ] || { echo "$command to a full disk: exited with $code, not 2"; exit 1; }
  done
fi

# A wording of 10 MB, which is far longer than any policy, with one slip at its very end.
yes '(1) A limit of **[words]** (USD 1,250,000.50), with notice in thirty (30) days of the loss.' |
  head -n 110000 > long
run 0 fill long
mv out filled
echo 'ten (11) days' >> filled
run 1 check filled
has_line out 'filled:110001:1: words and figure disagree in value'
has_line out 'filled: 220,001 pairs, 220,000 agree, 1 disagrees'

# A megabyte of one piece over and over, on one line, would show any quadratic step. The size of a
# piece that isn't ASCII has to divide 1,000,000, or a character could be cut in two.
for piece in '(' '*' '_' '[_' '1' '1,' '1 ' 'a-' 'one ' 'one and ' 'USD ' 'two (3) ' 'one (1) (2) ' \
  '(1) one (1) (2) one (2) ' 'two (2) days (4) ' ' ___(' ')___ ' '\[_' '[1] ' '([1] ' '[a' '<b ' \
  '1O' '1, 000' '/- (' 'ten days (3) ' 'Egyptian Pounds ' 'EUR 1.000 (ten) ' '● ($50) ' \
  'H.K.' '1 Can. ' 'pesos of ' 'M/' 'point one ' 'Euros One One Cents (' 'half of a hundred '; do
  { printf 'ten ('; yes "$piece" | tr -d '\n' | head -c 1000000; echo ' (5) ten (11) days'; } > odd
  run 1 check odd
  has_line out '  figure: 11 = 11'
done

# With --strict: 10 MB of certificates, with one sum in words alone at its very end.
yes 'Rate 2%, notice in thirty (30) days. Sum insured: **EUR 48,300.00** Say: Euros Forty-Eight Thousand Three Hundred Only' |
  head -n 85000 > long
echo 'ten dollars net' >> long
run 1 check --strict long
has_line out 'long:85001:1: words stand alone'
has_line out 'long: 170,000 pairs, 170,000 agree, 1 in words alone, 85,000 in figures alone'

for piece in 'first euros ' 'a USD ' 'one euro ' 'euros one ' '$1 ' '1 USD ' '1 ' '1O' 'one and ' \
  'million ' 'one days ' 'dollars $' '[one] euro ' ': ' 'say one euro in figures $1 ' '$1 days ' \
  'one point ' 'euros one and cts ' '$1 B/L '; do
  { printf 'USD '; yes "$piece" | tr -d '\n' | head -c 1000000; echo ' euros. Pay six per cent'; } > odd
  run 1 check --strict odd
  has_line out '  words:  six per cent = 6%'
done

# 10 MB of blanks for figures, with one at its very end that can't be filled.
yes '(1) A limit of **two million US dollars** ([figure]), with notice in thirty ([figure]) days of loss.' |
  head -n 100000 > long
echo 'ten dinars ([figure])' >> long
run 1 fill long
has_line out '(1) A limit of **two million US dollars** (USD 2,000,000.00), with notice in thirty (30) days of loss.'
has_line err "long:100001:1: a blank isn't filled"
mv out filled
run 1 check filled
has_line out 'filled: 200,001 pairs, 200,000 agree, 1 blank unfilled'

for piece in '[figure]' '[figure' '[\[figure\]' '([figure])' 'two ([figure]) ' '(1) two ([figure]) ' \
  '[one] euro ([figure]) '; do
  { printf '['; yes "$piece" | tr -d '\n' | head -c 1000000; echo ' [figure]. Pay six euros ([figure])'; } > odd
  run 1 fill odd
  [ "$(tail -c 21 out)" = 'six euros (EUR 6.00)' ] || { echo "$piece: got $(tail -c 40 out)"; exit 1; }
done
