#!/bin/sh
# README.md's example of saving and restoring can be released, and carries on from its last run.

. test/callers/project.sh

readme_block stet '## Saving and restoring' > src/main.stet
stet needs --fix
stet release
echo '8492 of 10000 predicted' | expect_output
echo '18492 of 20000 predicted' | expect_output
