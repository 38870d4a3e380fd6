#!/bin/sh
# The searches for offers, as the JavaScript that people get. They have a script of their own, so
# that neither this nor rules_as_javascript.sh takes a minute. The two longest drawn tests are left
# to slow/drawn_offers_as_javascript.sh.
set -e
cd "$(dirname "$0")/.."
cd site/src/rules/offers
stet test --js effort.stet $(ls *.tests | grep -v -e measured_vans -e full_lockers)
