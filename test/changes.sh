#!/bin/sh
# With 30,000 jobs, half of them short, a change and each call after it take well under a second.
set -eu

stet build bench/changes.stet -o tmp/changes
timeout 120 tmp/changes || { echo "the answers were wrong, or a call was too slow"; exit 1; }
