#!/bin/sh
# The hardest plans and Rearrange's slow model, as the JavaScript that people get.
set -e
cd "$(dirname "$0")/.."
stet test --js site/src/rules/offers/hardest.tests site/src/rules/offers/any_van.tests
