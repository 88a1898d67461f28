# The scripts in test/ and slow/ source this from the top of the package. It leaves them in a new
# project that imports the package, which is removed when they exit.

package=$PWD
work=$(mktemp -d)
trap 'rm -rf "$work"' EXIT
cd "$work"
stet new user tool empty > /dev/null
cd user
stet add "$package" ops/alerts > /dev/null

# Prints the first block in the language $2 under README.md's heading $1.
readme_block() {
  sed "1,/^## $1\$/d" "$package/README.md" | sed "1,/^\`\`\`$2\$/d" | sed '/^```$/,$d'
}
