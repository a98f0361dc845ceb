#!/bin/sh
# Measures the memory that adding categories takes. A peak can't be reset, so each tree has a process.

set -eu
if [ ! -r /proc/self/status ]; then
  echo "only Linux reports a process's peak in /proc" > "$SKIP_FILE"
  exit 0
fi

stet build bench/additions/shops.stet -o tmp/shops
tmp/shops 32
tmp/shops 2

stet build bench/additions/drawn.stet -o tmp/drawn
for seed in $(seq 40) busy; do tmp/drawn "$seed"; done
