# Makes an empty tool project in a temporary folder, adds the package to it as README.md says, and
# leaves the script that sources this in that folder.
#
# A caller's release proves the claims that it relies on again, without proofs/found. So it can fail
# even though the package's own passes.

set -eu
package=$PWD
work=$(mktemp -d)
trap 'rm -rf "$work"' EXIT

stet new "$work/caller" tool empty
cd "$work/caller"
stet add "$package" you/hoeffding

# Prints the first block of code in this language that comes after this line of README.md.
readme_block() {
  awk -v language="$1" -v start="$2" '
    $0 == start { is_found = 1 }
    is_inside && $0 == "```" { exit }
    is_inside { print }
    is_found && $0 == "```" language { is_inside = 1 }
  ' "$package/README.md"
}

# Runs the release, and compares what it prints with standard input.
expect_output() {
  out/main > "$work/printed" < /dev/null
  diff - "$work/printed"
}

# Releases and runs a program that makes a tree, and then makes the calls on standard input.
release_calls() {
  {
    echo 'import you/hoeffding { Field, Options, Tree }'
    echo 'fn main() {'
    echo '  fields: List<Field> = [Field.numeric("wind"), Field.categorical("sky", ["clear"])]'
    echo '  var tree = Tree(fields, ["sail", "stay"], Options { check_every: 100 })'
    sed 's/^/  /'
    echo '}'
  } > src/main.stet
  stet check --fix
  stet release
  out/main
}
