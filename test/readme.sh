#!/bin/sh
# README.md's first example runs as shown in a new project, and prints what README.md says.
set -e

package=$PWD
project=$(mktemp -d)
trap 'rm -rf "$project"' EXIT

# Prints the first code block of that kind.
first_block() {
  awk -v start="\`\`\`$1" '$0 == start { inside = 1; next } inside && /^```/ { exit } inside' \
    "$package/README.md"
}

cd "$project"
stet new . tool empty > /dev/null
stet add "$package" rally/backptr
echo "  may use Random" >> package.stet
first_block stet > src/main.stet
stet run src/main.stet > printed.txt
first_block text | diff - printed.txt
