#!/bin/sh
# Some proofs and tests list Memory's methods one by one, so a new method would escape them. This
# checks that each public one that edits the memory is called in all of those files.
set -eu

methods=$(tr '\n' ' ' < stacks.stet |
  grep -oE 'pub (inline )?fn Memory\.[a-z0-9_]+\( *edit self' | sed 's/.*\.//; s/(.*//')
[ -n "$methods" ] || { echo "found no methods in stacks.stet"; exit 1; }

status=0
for method in $methods; do
  for file in proved.stet tests/model.tests test/copies.sh test/importer.sh; do
    grep -qE "\b(m|memory)\.$method\(" "$file" || { echo "$file doesn't call $method"; status=1; }
  done
done

exit $status
