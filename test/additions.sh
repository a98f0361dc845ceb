#!/bin/sh
# Measures the memory that adding categories takes. A peak can't be reset, so each tree has a process.

set -eu
if [ ! -r /proc/self/status ]; then
  echo "only Linux reports a process's peak in /proc" > "$SKIP_FILE"
  exit 0
fi

stet build checks/additions_of_shops.stet -o tmp/additions_of_shops
tmp/additions_of_shops 32
tmp/additions_of_shops 2

stet build checks/additions_to_any_tree.stet -o tmp/additions_to_any_tree
for seed in $(seq 40) busy; do tmp/additions_to_any_tree "$seed"; done
