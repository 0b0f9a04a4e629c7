#!/bin/sh
# Runs README.md's example in a new project, and checks that it prints what README.md shows.
set -e
package=$(cd "$(dirname "$0")/.." && pwd)
project=$(mktemp -d)
trap 'rm -rf "$project"' EXIT
stet new "$project" tool empty
cd "$project"
stet add "$package" local/expiring

block() { sed -n "/^\`\`\`$1\$/,/^\`\`\`\$/p" "$package/README.md" | sed '1d;$d'; }
block stet > src/main.stet
block text > shown.txt
stet run > printed.txt
diff shown.txt printed.txt
