#!/bin/sh
# Fails if a screen lets a volunteer set their allowance, and doesn't say that it can be worked out.
cd "$(dirname "$0")/.." || exit
screens=$(grep -lE 'Server\.terms\.(sign_up|update)' site/src/*.stet) || {
  echo "no screen sets an allowance, so this script is out of date"
  exit 1
}
status=0
for screen in $screens; do
  if ! grep -qF 'who keeps asking could work it out' "$screen"; then
    echo "$screen sets an allowance, and doesn't say that an organizer could work it out"
    status=1
  fi
done
exit $status
