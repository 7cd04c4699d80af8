#!/bin/sh
# Giving work back has to take one pass, however many jobs are short. Then this takes seconds, and
# with a pass for each short job it takes hours.
set -eu

stet build bench/short_jobs.stet -o tmp/short_jobs
timeout 120 tmp/short_jobs || { echo "the wrong jobs were short, or it took over 120 s"; exit 1; }
