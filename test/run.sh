#!/bin/sh
# Tries the built program, $PROGRAM, on real files. It runs in an empty folder.
set -eu

printf '1. Stalls open at 8 am.\n2. The fee is £5.\n' > proposal
"$PROGRAM" proposal --only text > out
diff proposal out

# A saved combined amendment gives the same report as the separate ones.
echo 'Insert at the start: "Traders pay under clause 2."' > first
echo 'In clause 3, replace "£5" with "£6". Strike clause 2' > second
"$PROGRAM" proposal first second > separate
"$PROGRAM" proposal first second --only amendment > combined
"$PROGRAM" proposal combined > together
diff separate together

# In the wrong order they're rejected, and nothing is printed.
status=0
"$PROGRAM" proposal second first > out 2> error || status=$?
test "$status" -eq 1
test ! -s out
echo 'amend: second:1: there is no clause 3: the text in force has 2 clauses' | diff - error

# Output that couldn't be written isn't a success.
if [ -w /dev/full ]; then
  status=0
  "$PROGRAM" proposal first second > /dev/full 2> error || status=$?
  test "$status" -eq 3
  grep -q '^amend: the output is incomplete' error
fi
