#!/bin/sh
# Learns streams that are too long for an ordinary test.

set -eu
stet build checks/large.stet --dev -o tmp/large
tmp/large
