# The scripts that try the package as a site would all source this. It leaves them in a new, empty
# project that has added the package.

package=$PWD
site=$(mktemp -d)
trap 'rm -rf "$site"' EXIT
cd "$site"
mkdir src
cp "$package/package.stet" .

# Runs a command of stet's, and shows its output only if it fails.
passes() {
  stet "$@" > log 2>&1 || { cat log; exit 1; }
}

passes add "$package" acme/pigtrap
