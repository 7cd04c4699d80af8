#!/bin/sh
# plan() has to pass an outage without going through all the others. Then this takes about a second,
# and otherwise it takes minutes.
set -eu

stet build bench/many_outages.stet -o tmp/many_outages
timeout 30 tmp/many_outages || { echo "the plans were wrong, or took over 30 s"; exit 1; }
