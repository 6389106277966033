#!/bin/sh
# Tries the built program, $PROGRAM, on real files. It runs in an empty folder.
set -eu

printf '1. Stalls open at 8 am.\n2. The fee is £5.\n' > proposal
"$PROGRAM" proposal --only text > out
diff proposal out
