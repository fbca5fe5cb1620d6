#!/bin/sh
# Makes and solves every floor in the building. It takes over a minute, so the gate doesn't run it.
cd "$(dirname "$0")/.." || exit 1
stet eval site/src/rules/building.stet 'for number in 1..=top_floor { expect_playable(number) }'
