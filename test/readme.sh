#!/bin/sh
# Runs README.md's examples as they're shown. job.sh has the one that stops and goes on.
. test/support/project.sh

ln -s "$package" quadkey
section="Listing a region's tiles"

# Runs that section's commands in this shell, since they may change folders.
run_commands() {
  readme_block "$section" sh "$1" > "$project/commands"
  . "$project/commands"
}

run_commands 1
readme_block "$section" json > fiji.geojson
readme_block "$section" stet > src/main.stet
run_commands 2
run_commands 3 > printed
readme_block "$section" text | diff - printed

# The others print what their comments say.
readme_block Walks stet > src/main.stet
stet run > printed
test "$(head -n 1 printed)" = "1202200110 is partial"

readme_block "Tiles and bounds" stet > src/main.stet
stet run > printed
printf '213\n3/3/5\n-45 to 0\n' | diff - printed
