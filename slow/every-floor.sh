#!/bin/sh
# The gate makes every floor as native code. This makes them all as the JavaScript that a browser
# runs, and checks that they're the same puzzles. It takes minutes, so the gate doesn't run it.
cd "$(dirname "$0")/.." || exit 1
stet test --js site/src/rules/building.tests --only "every floor"
