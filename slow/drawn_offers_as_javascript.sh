#!/bin/sh
# These take over a minute as JavaScript. A plain `stet test` runs them as native code.
set -e
cd "$(dirname "$0")/.."
stet test --js site/src/rules/offers/measured_vans.tests site/src/rules/offers/full_lockers.tests
