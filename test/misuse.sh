#!/bin/sh
# A coverage test may read its outlines, and one that changes them mustn't compile.
set -eu

mkdir -p tmp
program=tmp/misuse.stet
trap 'rm -f "$program"' EXIT

# Checks a program that passes to the call $1 a test that runs the statement $2.
check() {
  cat > "$program" <<END
import io
import quadkey { Pyramid }

port Outlines {
  size() readonly -> Int
  forget()
}

type Stored { points: List<F64> }

Stored is Outlines {
  fn size(self) -> Int { @points.size }
  fn forget(edit self) { @points.clear() }
}

fn main() {
  var points: List<F64> = [1.0]
  pyramid = Pyramid { deepest: 1 }
  var walk = pyramid.walk()
  with Outlines = Stored { points: [1.0] } {
    _ = $1(_ => {
      $2
      :partial
    })
  }
}
END
  stet check "$program" > tmp/misuse.log 2>&1
}

stop() {
  echo "$1" >&2
  cat tmp/misuse.log >&2
  exit 1
}

accepted() { check "$1" "$2" || stop "$1 refused a test that only reads: $2"; }

# The error has to have the code $3, and not come from some slip in the program above.
refused() {
  if check "$1" "$2"; then stop "$1 accepted a test that makes a change: $2"; fi
  grep -q "error: $3:" tmp/misuse.log || stop "$1 refused this for another reason: $2"
}

for call in pyramid.tiles walk.next; do
  accepted $call 'if points.is_empty() { return :empty }'
  refused $call 'points.clear()' capture-edited
  accepted $call 'if io.read("outline").is_empty() { return :empty }'
  refused $call 'io.save("outline", "")' effect-not-allowed
  refused $call 'io.remove("outline")' effect-not-allowed
  accepted $call 'if Outlines.size() == 0 { return :empty }'
  refused $call 'Outlines.forget()' effect-not-allowed
done
