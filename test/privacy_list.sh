#!/bin/sh
# Fails if src/privacy.stet leaves out a query that's open to someone who isn't a coordinator.
cd "$(dirname "$0")/.." || exit
status=0
for file in src/*.stet; do
  module=$(basename "$file" .stet)
  queries=$(tr '\n' ' ' < "$file" | grep -o 'export query [^)]*' | grep -v ': Staff' |
    sed 's/export query \([^(]*\).*/\1/')
  for query in $queries; do
    if ! grep -qF "it => $module.$query(" src/privacy.stet; then
      echo "src/privacy.stet proves nothing about $module.$query"
      status=1
    fi
  done
done
exit $status
