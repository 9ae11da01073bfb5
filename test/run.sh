#!/bin/sh
# Checks that the built program, $PROGRAM, explains itself and won't start without its settings.
set -eu

"$PROGRAM" --help | grep -q PAYMENT_URL
"$PROGRAM" --help | grep -q -e --round-up

echo A1 > orders
code=0
env -u RESTAURANT_URL "$PROGRAM" orders journal 2> err || code=$?
test "$code" = 2
grep -q RESTAURANT_URL err

# A mistake in the list is reported ahead of a missing setting.
echo '#10432' >> orders
code=0
env -u RESTAURANT_URL "$PROGRAM" orders journal 2> err || code=$?
test "$code" = 2
grep -q "line 2 of the list isn't an order's id: leave out the #" err
