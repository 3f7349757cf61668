# A script that reads this with `.` is then in a new project, which imports the package as
# local/quadkey. The project is removed when the script ends. Each script has its own, so that they
# can all run at once.
set -eu

package=$PWD
project=$(mktemp -d)
trap 'rm -rf "$project"' EXIT
cd "$project"
cp "$package/package.stet" .
stet add "$package" local/quadkey

fail() {
  echo "$1" >&2
  exit 1
}

# Prints the blocks of the language $2 that README.md has under the heading $1.
readme_block() {
  awk -v heading="$1" -v language="$2" '
    /^```/ { is_wanted = in_section && $0 == "```" language; next }
    is_wanted { print; is_found = 1; next }
    sub(/^#+ /, "") { in_section = $0 == heading }
    END { exit !is_found }
  ' "$package/README.md" || fail "README.md has no block of $2 under $1"
}
