#!/bin/sh
# README.md's first example can be released, and prints what README.md shows.

. test/callers/project.sh

readme_block stet '# hoeffding' > src/main.stet
stet release
readme_block text '# hoeffding' | expect_output
