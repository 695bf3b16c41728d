#!/bin/sh
# Runs the built program, $PROGRAM, on the example, in an empty folder.
set -eu
example=$(dirname "$0")/../examples/cinderella.show

code=0
"$PROGRAM" "$example" plan > report || code=$?
test "$code" = 1
grep -qF '1 late entrance, with 5 s missing.' report
grep -qF '5:40  Ada is 5 s late as Princess, at Arch.' report

# The search runs on several cores, but its result mustn't depend on which finishes first.
"$PROGRAM" "$example" again > report || test $? = 1
diff -r plan again
