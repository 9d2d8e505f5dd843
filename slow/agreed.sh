#!/bin/sh
# Times keeping agreed pairs on the two lattices and the band. Each takes about a minute.
set -eu

stet build test/agreed.stet -o tmp/agreed
tmp/agreed holed_grid
tmp/agreed honeycomb
tmp/agreed wide_band
