#!/bin/sh
# Compares the memory budget with what a real process takes.

set -eu
stet build checks/memory.stet --dev -o tmp/memory
tmp/memory
