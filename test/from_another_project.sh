#!/bin/sh
# Adds the library to a new project, and runs the README's example there.
set -e

library=$(cd "$(dirname "$0")/.." && pwd)
scratch=$(mktemp -d)
trap 'rm -rf "$scratch"' EXIT

stet new "$scratch/app" tool empty
cd "$scratch/app"
stet add "$library" coop/split_run
sed -n '/^```stet$/,/^```$/p' "$library/README.md" | grep -v '^```' > src/main.stet

stet run > printed
diff - printed <<END
Diner pays 1.50 in place of 3.00
Bakery pays 7.00 in place of 9.00
4 stops, with a subsidy of 0.50
END

# The library's claims reach its users: the example is proved, and a third order's route is refused.
stet prove
sed 's/Group.of(\[0, 1\])/Group.of([2])/' src/main.stet > misuse
mv misuse src/main.stet
stet prove 2>&1 | grep -F '`@covers(group)` is false'
