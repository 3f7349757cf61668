# A script that reads this with `.` is then in an empty folder, which is removed when it ends. Each
# script has its own, so that they can all run at once.
set -eu

package=$PWD
project=$(mktemp -d)
trap 'rm -rf "$project"' EXIT
cd "$project"

# Makes the folder a project that imports the package as local/quadkey.
start_project() {
  cp "$package/package.stet" .
  stet add "$package" local/quadkey
}

fail() {
  echo "$1" >&2
  exit 1
}

# Prints a block of the language $2 that README.md has under the heading $1. That's the first such
# block, unless $3 gives another's number.
readme_block() {
  awk -v heading="$1" -v language="$2" -v number="${3:-1}" '
    /^```/ { is_wanted = in_section && $0 == "```" language && ++count == number; next }
    is_wanted { print; is_found = 1; next }
    sub(/^#+ /, "") { in_section = $0 == heading }
    END { exit !is_found }
  ' "$package/README.md" || fail "README.md lacks that block of $2 under $1"
}
