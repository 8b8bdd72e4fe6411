#!/bin/sh
# Checks the largest hard shapes, on an optimized build. Run it from the package's folder.
set -eu

scratch=$(mktemp -d)
trap 'rm -rf "$scratch"' EXIT

stet build slow/hard_shapes.stet -o "$scratch/hard_shapes"
"$scratch/hard_shapes"
