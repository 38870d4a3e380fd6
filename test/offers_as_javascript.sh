#!/bin/sh
# The searches for offers, as the JavaScript that people get. They have a script of their own, so
# that neither this nor rules_as_javascript.sh takes a minute.
set -e
cd "$(dirname "$0")/.."
stet test --js site/src/rules/offers
