#!/bin/sh
# A program that makes every call in README.md's table can be released.

. test/callers/project.sh

calls=$package/test/callers/calls.txt
table=$(sed -n '/^| Call |/,/^$/p' "$package/README.md" | cut -d '|' -f 2)
for name in $(echo "$table" | grep -o '`[A-Za-z_.][A-Za-z_.]*' | tr -d '`'); do
  [ "$name" = Tree ] || grep -qw "$name" "$calls" || { echo "calls.txt lacks $name"; exit 1; }
done

release_calls < "$calls"
