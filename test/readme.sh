#!/bin/sh
# Does what README.md tells a user to: adds the package to a new project, and runs its examples
# there. Their tests are in tests/readme/.
set -eu

package=$PWD
project=$(mktemp -d)
trap 'rm -rf "$project"' EXIT
cd "$project"
stet new . tool empty >/dev/null

# README.md explains one guard. Another, or a loop that isn't proved to end, would be news to a user.
stet add "$package" team/deadlines >added 2>&1 || { cat added; exit 1; }
grep -F 'has 1 unproved guard that could panic.' added || { cat added; exit 1; }

# Prints the README's blocks in one language, from one number through another, or to the last.
blocks() {
  awk -v fence='```'"$1" -v first="$2" -v last="${3:-}" '
    /^```/ { inside = ($0 == fence); number += inside; next }
    inside && number >= first && (last == "" || number <= last)
  ' "$package/README.md"
}

# The first example is a program by itself, and has to print what's shown below it.
blocks stet 1 1 >src/main.stet
stet run src/main.stet >printed
blocks text 1 1 | diff - printed

# The rest make one program.
blocks stet 2 >src/main.stet
cp "$package/tests/readme/main.tests" src/
stet test

# On the real clock, the times differ, and a busy machine may log that it fell behind.
stet build -o example
./example >printed
sed -E 's/[0-9-]+T[0-9:.]+Z/TIME/g' printed >found
diff - found <<'END'
refused: from TIME to TIME the worker has 300ms, of which 200ms is promised, so 200ms more won't fit; the earliest deadline is TIME
running job 1
running job 2
END
