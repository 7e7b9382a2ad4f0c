#!/bin/sh
# A NIGHT_EVERY that isn't from 1s to 24h stops the server, before it makes its data folder.
for period in 0s 500ms 25h soon; do
  errors=$(NIGHT_EVERY=$period timeout 20 "$PROGRAM" 2>&1 >/dev/null)
  status=$?
  echo "$period: $errors"
  [ "$status" = 2 ] && [ ! -e data ] && echo "$errors" | grep -q NIGHT_EVERY || exit 1
done
