#!/bin/sh
# A release only proves what its program relies on, so a call may fail alone that passes among others.
# This releases a program for each. Run it from the project's top, after changing a proof.

. test/callers/project.sh

while read -r call; do
  echo "$call" | release_calls
done < "$package/test/callers/calls.txt"
