#!/bin/sh
# Checks the speed of collisions. A script in Stet would be run unoptimized, so this builds one.
set -eu

scratch=$(mktemp -d)
trap 'rm -rf "$scratch"' EXIT

stet build test/budget/main.stet -o "$scratch/budget"
"$scratch/budget"
