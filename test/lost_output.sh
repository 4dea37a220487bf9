#!/bin/sh
# A bill that couldn't be written mustn't look like one that was. Here standard output is closed.
set -e

code=0
message=$("$PROGRAM" examples/lunch.json 2>&1 >&-) || code=$?
echo "exit code $code: $message"
test "$code" = 3
echo "$message" | grep -q '^split-run: output was lost'
