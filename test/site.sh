# The scripts that try the package as a site would all source this. It leaves them in a new, empty
# project that has added the package.

package=$PWD
site=$(mktemp -d)
trap 'rm -rf "$site"' EXIT
cd "$site"
mkdir src
cp "$package/package.stet" .

# Runs a command of stet's, and shows its output only if it fails.
passes() {
  stet "$@" > log 2>&1 || { cat log; exit 1; }
}

# Prints the first block of code in README.md that's marked as $2, under the heading $1.
readme_block() {
  awk -v heading="## $1" -v fence="\`\`\`$2" '
    is_in_block && $0 == "```" { exit }
    is_in_block { print }
    /^## / { is_in_section = $0 == heading }
    is_in_section && $0 == fence { is_in_block = 1 }
  ' "$package/README.md"
}

passes add "$package" acme/pigtrap
