#!/bin/sh
# Times many categories and labels. That needs an optimized build.

set -eu
stet build checks/many_labels.stet -o tmp/many_labels
tmp/many_labels
