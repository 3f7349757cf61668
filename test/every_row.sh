#!/bin/sh
# Checks the one fact about latitudes that the proofs suppose.
set -eu

mkdir -p tmp
stet build checks/every_row.stet -o tmp/every_row
tmp/every_row
