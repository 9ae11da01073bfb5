#!/bin/sh
# Checks that the built program, $PROGRAM, explains itself and won't start without its settings.
set -eu

"$PROGRAM" --help | grep -q PAYMENT_URL

echo A1 > orders
code=0
env -u RESTAURANT_URL "$PROGRAM" orders journal 2> err || code=$?
test "$code" = 2
grep -q RESTAURANT_URL err
