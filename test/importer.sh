#!/bin/sh
# A program that imports the package has to be released without proving the package's claims again.
# Its keys are floats, which those proofs don't cover. See internal/whole_merge.stet.
set -e

readme=$PWD/README.md
work=$(mktemp -d)
trap 'rm -rf "$work"' EXIT
mkdir "$work/package"
cp -R package.stet forecast_merge.stet internal "$work/package"

cd "$work"
stet new app tool empty
cd app
cat > src/main.stet <<'STET'
import local/forecast_merge { Setup, merge_lists }

fn main() {
  runs: List<List<F64>> = [[0.5, 2.5], [1.5]]
  setup = Setup { buffers: 2, block_records: 1, disk_read_ns: [100], record_ns: 50 }
  var output = List<F64>()
  _ = merge_lists(runs, setup, record => record, slice => output.extend(slice))
  Console.print("{output}")
}
STET

stet add ../package local/forecast_merge
stet release
test "$(out/main)" = "[0.5, 1.5, 2.5]"

# README.md's second example merges lines of text.
awk '/^```/ { fence += 1; next } fence == 3' "$readme" > src/main.stet
stet needs --fix
stet release
printf 'ant\ndog\n' > animals
test "$(printf 'bee\ncat\nelk' | out/main animals /dev/null /dev/stdin | tr '\n' ' ')" = "ant bee cat dog elk "
