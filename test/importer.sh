#!/bin/sh
# Uses the package from a project of its own, as README.md says to.
set -eu

package=$PWD
project=$(mktemp -d)
trap 'rm -rf "$project"' EXIT
cd "$project"
cp "$package/package.stet" .
stet add "$package" local/quadkey

# README.md's example prints what its comments say.
sed -n '/^```stet$/,/^```$/p' "$package/README.md" | grep -v '^```' > main.stet
stet run main.stet > printed
head -n 4 printed > first
diff - first <<'END'
213
3/3/5
-45 to 0
1202200110 is partial
END

# A program that mustn't panic can walk, under a test that reads a file and fails in its own way.
cat > main.stet <<'END'
must not panic

import io
import local/quadkey { Bounds, Coverage, Pyramid }

data NoAnswer { path: Text }

fn read_coverage(_: Bounds) -> Coverage {
  Coverage.from_name(io.read_text("answer")) else fail NoAnswer { path: "answer" }
}

fn main() { Console.print("{Pyramid { deepest: 2 }.tiles(read_coverage).size}") }
END
stet needs main.stet --fix
stet prove main.stet
printf full > answer
test "$(stet run main.stet)" = 21

# A program that must terminate can walk.
cat > main.stet <<'END'
must terminate

import local/quadkey { Pyramid }

fn main() { Console.print("{Pyramid { deepest: 2 }.tiles(_ => :full).size}") }
END
stet prove main.stet
