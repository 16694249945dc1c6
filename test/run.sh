#!/bin/sh
# Tests that the built program, $PROGRAM, explains how to use it.
set -eu

"$PROGRAM" --help | grep -q -- '--server URL'

code=0
"$PROGRAM" missing --server "$URL" --journal journals 2> err || code=$?
test "$code" = 2
grep -q 'no such file or folder' err
