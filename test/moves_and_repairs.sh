#!/bin/sh
# With 30,000 jobs, half of them short, moving an outage or ending a breakdown takes well under a
# second.
set -eu

stet build bench/moves_and_repairs.stet -o tmp/moves_and_repairs
timeout 120 tmp/moves_and_repairs ||
  { echo "the answers were wrong, or a call was too slow"; exit 1; }
