# For scripts that use the package as an importer would. Source it from the project's top. It leaves
# the script in a new, empty program that has added the package, and removes that at the end.

project=$PWD
work=$(mktemp -d)
trap 'rm -rf "$work"' EXIT
mkdir "$work/package"
cp -R package.stet forecast_merge.stet internal "$work/package"

cd "$work"
stet new app tool empty
cd app
stet add ../package local/forecast_merge

# Prints the block of README.md that's marked with this `file=`, so that scripts run the text that
# users copy.
from_readme() {
  awk -v mark="file=$1" '
    /^```/ { is_inside = $2 == mark; next }
    is_inside { print; is_found = 1 }
    END { if (!is_found) { print "README.md has no " mark > "/dev/stderr"; exit 1 } }
  ' "$project/README.md"
}

# Prints the example that merges lines, changed as README.md says to merge JSON logs by time.
json_example() {
  echo 'import json'
  from_readme lines.stet | sed 's/line => line,/line => time_of(line),/'
  echo
  from_readme time_of.stet
}

# Adds a claim that has nothing to do with merging to the program on standard input.
with_claim() {
  cat
  cat <<'STET'

fn doubled(number: Int) -> Int {
  claim result == 2 * number

  number + number
}
STET
}

# Releases the program on standard input, with no saved proofs, and runs it. Takes all that it should
# print, as a format for printf, and then its arguments.
expect_released() {
  output=$1
  shift
  cat > src/main.stet &&
    rm -rf proofs &&
    stet needs --fix &&
    stet release &&
    out/main "$@" > printed &&
    printf -- "$output" | cmp printed -
}
