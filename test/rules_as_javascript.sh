#!/bin/sh
# A plain `stet test` runs the rules as native code, but people get them as JavaScript.
set -e
cd "$(dirname "$0")/.."
stet test --js site/src/rules/*.stet site/src/rules/*.tests
