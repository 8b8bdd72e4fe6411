#!/bin/sh
# Checks the largest rings and slowing paths, on an optimized build. Run it from the package's folder.
set -eu

scratch=$(mktemp -d)
trap 'rm -rf "$scratch"' EXIT

stet build bench/long_logs.stet -o "$scratch/long_logs"
"$scratch/long_logs"
