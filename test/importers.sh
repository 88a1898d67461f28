#!/bin/sh
# Releases programs that import the package, as its users would. The package's own proofs and tests
# can't show that, since a user's release proves some things again, for their own types.
set -eu

package=$PWD
work=$(mktemp -d)
trap 'rm -rf "$work"' EXIT
cd "$work"
stet new user tool empty > /dev/null
cd user
stet add "$package" ops/alerts > /dev/null

# Releases the program that's on standard input, and checks that it prints $2.
ships() {
  echo "$1"
  cat > src/main.stet
  stet release
  printed=$(out/main)
  [ "$printed" = "$2" ] || { echo "It printed: $printed"; exit 1; }
}

readme_block() { sed -n "/^\`\`\`$1\$/,/^\`\`\`\$/p" "$package/README.md" | sed '/^```/d'; }

readme_block stet | ships "README.md's example" "$(readme_block text)"
