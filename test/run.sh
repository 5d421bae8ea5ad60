#!/bin/sh
# Tries the built program, $PROGRAM, on real files and streams. It runs in an empty folder.
set -eu

# Takes the exit code, output and error that are expected, and then the program's arguments.
expect_run() {
  expected_code=$1
  printf "$2" > expected_out
  printf "$3" > expected_err
  shift 3
  code=0
  "$PROGRAM" "$@" > out 2> err || code=$?
  diff expected_err err
  diff expected_out out
  [ "$code" = "$expected_code" ] || { echo "$*: exited with $code, not $expected_code"; exit 1; }
}

# Takes a control number of one digit, and prints an interchange with one item.
interchange() {
  cat <<END
ISA*00*          *00*          *ZZ*SHOP           *ZZ*DEPOT          *240115*1200*U*00401*00000000$1*0*P*>~
GS*AN*SHOP*DEPOT*20240115*1200*1*X*004010~
ST*180*0001~BGN*00*RMA1*20240115~BLI*VN*AB-2*01.500*LB~RDR*SC*DM~SE*5*0001~
GE*1*1~IEA*1*00000000$1~
END
}

interchange 1 > a.edi
item='SHOP\tRMA1\t00\t2024-01-15\tVN\tAB-2\t1.5\tLB\tSC\tDM\n'

ln -s a.edi link.edi
expect_run 0 "$item" '' a.edi
expect_run 0 "$item" '' "$PWD/link.edi"
expect_run 0 "$item" '' < a.edi
cat a.edi | expect_run 0 "$item" '' -
cat a.edi | expect_run 0 "$item" '' /dev/stdin

head -n 3 a.edi | expect_run 1 '' 'error: unclosed at segment 7\n'
expect_run 1 '' 'error: empty-input\n' /dev/null
expect_run 2 '' 'error: usage\n' --help
expect_run 3 '' 'error: not-found\n' absent.edi
expect_run 3 '' 'error: not-found\n' absent/a.edi
expect_run 3 '' 'error: not-found\n' a.edi/below
expect_run 3 '' 'error: not-found\n' ''
expect_run 3 '' 'error: unreadable\n' .
expect_run 3 '' 'error: unreadable\n' < .

interchange 2 > b.edi
expect_run 0 "$item$item" '' a.edi "$PWD/b.edi"
cat b.edi | expect_run 0 "$item$item" '' a.edi -
head -n 3 b.edi | expect_run 1 '' 'error: unclosed at segment 7 in -\n' - a.edi
expect_run 1 '' 'error: duplicate at segment 1 in link.edi\n' a.edi b.edi link.edi
expect_run 1 '' 'error: empty-input in /dev/null\n' a.edi /dev/null
expect_run 3 '' 'error: not-found in absent.edi\n' a.edi absent.edi .
expect_run 3 '' 'error: not-found in \n' a.edi ''
expect_run 3 '' 'error: unreadable in .\n' a.edi . ''
expect_run 3 '' 'error: unreadable in -\n' a.edi - < .
expect_run 3 '' 'error: not-found in a\\x0ab\\x01\\x{e9}\n' a.edi "$(printf 'a\nb\001\351')"

# Output that was lost is never a success.
if [ -c /dev/full ]; then
  code=0
  "$PROGRAM" a.edi > /dev/full 2> err || code=$?
  echo 'error: unwritable' | diff - err
  [ "$code" = 101 ]
fi
