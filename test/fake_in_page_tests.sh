#!/bin/sh
# A file of page tests that lacks the NoneFrozen fake still passes, but all of its tests move to
# Chromium, which is much slower.
status=0
for file in $(find site/src -name '*.tests'); do
  if grep -q '^[^/]*with test_tabs' "$file" && ! grep -q '^with .*NoneFrozen' "$file"; then
    echo "$file needs the line: with test_tabs, FrozenPages = helpers.NoneFrozen {}" >&2
    status=1
  fi
done
exit $status
