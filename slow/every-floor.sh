#!/bin/sh
# Makes and solves every floor in the building. It takes over a minute, so the gate doesn't run it.
cd "$(dirname "$0")/.." || exit 1
stet eval --for 10m site/src/rules/building.stet \
  'expect_playable(each(1..=top_floor))'
