# For scripts that use the package as an importer would. Source it from the project's top. It leaves
# the script in a new, empty program that has added the package, and removes that at the end.

project=$PWD
work=$(mktemp -d)
trap 'rm -rf "$work"' EXIT
mkdir "$work/package"
cp -R package.stet forecast_merge.stet internal "$work/package"

cd "$work"
stet new app tool empty
cd app
stet add ../package local/forecast_merge

# Prints README.md's second example, which merges lines of text.
lines_example() {
  awk '/^```/ { fence += 1; next } fence == 3' "$project/README.md"
}

# Adds a claim that has nothing to do with merging to the program on standard input.
with_claim() {
  cat
  cat <<'STET'

fn doubled(number: Int) -> Int {
  claim result == 2 * number

  number + number
}
STET
}
