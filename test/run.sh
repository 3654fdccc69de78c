#!/bin/sh
# Tests the command line of the built program, $PROGRAM. It runs in an empty folder.
set -eu

"$PROGRAM" --help | grep -q usage

code=0
"$PROGRAM" missing --flags 127.0.0.1:7001 --horn 127.0.0.1:7002 2> err || code=$?
test "$code" = 2
grep -q 'no such file or folder' err
