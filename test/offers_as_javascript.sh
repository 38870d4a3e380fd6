#!/bin/sh
# The searches for offers, as the JavaScript that people get. They have scripts of their own, so
# that none takes a minute. The longer tests are left to long_offers_as_javascript.sh, and the two
# longest drawn ones to slow/drawn_offers_as_javascript.sh.
set -e
cd "$(dirname "$0")/.."
cd site/src/rules/offers
stet test --js effort.stet $(ls *.tests | grep -v -e hardest -e any_van -e measured_vans -e full_lockers)
