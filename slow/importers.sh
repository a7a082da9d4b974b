#!/bin/sh
# Runs test/importer.sh on other kinds of item and comparison. Start it from the project's top.
set -u

failed=0
try() { test/importer.sh "$@" || failed=1; }

try Int
try Text
try Word '(a, b) => a.text.size < b.text.size'

# The prover can't read a named function on floats, so this proof can't rely on what they do.
try F64 less is_far

exit $failed
