#!/bin/sh
# Every pixel and setting of the 4K film has to stay as it was before the package was tuned.
set -e
report=$("$PROGRAM" film)
echo "$report"
echo "$report" | grep -qx 'digest: c2e57049f9de6e0f'
