#!/bin/sh
# Runs README.md's job in parts, and changes it, damages its file and kills it between them.
. test/support/project.sh
start_project

# Runs a job until it lists nothing more. Its tiles go to `tiles`, and what each run says goes to
# `said`, after that run's number.
finish() {
  : > tiles
  : > said
  for run in $(seq 100); do
    "$@" > part 2> log
    cat part >> tiles
    sed "s/^/$run /" log >> said
    test -s part || return 0
  done
  fail "$* doesn't end"
}

# The first run says that the job has changed, and no other says anything.
noticed() {
  test "$(wc -l < said)" -eq 1 && grep -q '^1 .*changed' said
}

readme_block "Going on after a saved tile" stet > readme
cp readme main.stet
stet build main.stet --dev -o job
sed 's/deepest: 14/deepest: 15/' readme > main.stet
stet build main.stet --dev -o deeper

# The job prints what its comment says, and its runs together have each tile once.
for size in 50 50 37 0; do
  ./job > part 2> log
  test "$(wc -l < part)" -eq $size || fail "a run listed $(wc -l < part) tiles, and not $size"
  test ! -s log || fail "a job that's unchanged said: $(cat log)"
  cat part >> parts
done
LC_ALL=C sort -c -u parts

# Once it's made deeper, it starts again.
finish ./deeper
test "$(wc -l < tiles)" -eq 482 || fail "the deeper job listed $(wc -l < tiles) tiles, and not 482"
test "$(head -n 1 tiles)" = 1202200110
LC_ALL=C sort -c -u tiles
noticed || fail "the deeper job said: $(cat said)"

# This is the same job, with its four sides and two zooms taken from its arguments.
sed -e 's/Bounds(2.22, 48.81, 2.47, 48.91)/Bounds(side(0), side(1), side(2), side(3))/' \
  -e 's/shallowest: 10, deepest: 14/shallowest: zoom(4), deepest: zoom(5)/' readme > main.stet
cat >> main.stet <<'STET'

fn side(at: Size) -> F64 { Env.args()[at].to_float() else panic("that isn't a side") }
fn zoom(at: Size) -> Int { Env.args()[at].to_int() else panic("that isn't a zoom") }
STET
stet build main.stet --dev -o any

# Whichever of those changes, either way and however little, the new job is done just as it would
# be with nothing saved. That's so whether or not the old one was finished.
first="2.22 48.81 2.47 48.91 10 14"
status=0
while read -r second; do
  rm -f last_tile
  finish ./any $second
  mv tiles expected
  for old_job in "./any $first" "finish ./any $first"; do
    rm -f last_tile
    $old_job > /dev/null
    finish ./any $second
    if ! cmp -s expected tiles || ! noticed; then
      echo "$second, after $old_job: $(wc -l < tiles) of $(wc -l < expected) tiles" >&2
      status=1
    fi
  done
done <<'JOBS'
2.1 48.81 2.47 48.91 10 14
2.3 48.81 2.47 48.91 10 14
2.22 48.7 2.47 48.91 10 14
2.22 48.81 2.6 48.91 10 14
2.22 48.81 2.47 49 10 14
2.22 48.81 2.47 48.910000000000004 10 14
2.22 48.81 2.47 48.91 0 14
2.22 48.81 2.47 48.91 11 14
2.22 48.81 2.47 48.91 10 13
2.22 48.81 2.47 48.91 10 15
JOBS
test $status -eq 0

# A tile that was saved alone doesn't say which job it was for.
printf 1202200110111 > last_tile
finish ./job
test "$(wc -l < tiles)" -eq 137 && noticed || fail "a tile that was saved alone was trusted"

# A saved quadkey that's damaged stops the job, and is left for someone to look at.
rm last_tile
./job > /dev/null
printf '%s\n12x' "$(head -n 1 last_tile)" > damaged
cp damaged last_tile
if ./job > part 2> log; then fail "a damaged quadkey was accepted"; fi
grep -q "byte 2 of the quadkey isn't a digit from 0 to 3" log || fail "the job said: $(cat log)"
test ! -s part && cmp -s damaged last_tile || fail "the job went on from a damaged quadkey"

# The world's quadkey is empty, and is still a saved tile.
rm last_tile
finish ./any 2.22 48.81 2.47 48.91 0 0
test "$(wc -l < tiles)" -eq 1 && test ! -s said || fail "the world wasn't saved"

# A changed job loses no tile, however soon its runs are killed.
finish ./deeper
mv tiles expected
finish ./job
for delay in $(seq 1 30); do
  timeout -s KILL "$(printf '0.%04d' $((delay * 4)))" ./deeper || true
done 2> /dev/null | cat > killed
finish ./deeper
LC_ALL=C sort -u killed tiles | cmp -s - expected || fail "a job that was killed lost tiles"
