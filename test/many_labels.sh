#!/bin/sh
# Times many categories and labels. A script in Stet would get a development build, which is slower.

set -eu
stet build bench/many_labels.stet -o tmp/many_labels
tmp/many_labels
