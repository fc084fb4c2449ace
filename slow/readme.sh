#!/bin/sh
# Releases each of README.md's examples as a program that imports the package, and checks what it
# prints. Run it from the project's top.
set -eu

package=$PWD
work=$(mktemp -d)
trap 'rm -rf "$work"' EXIT

# A user has none of this machine's proofs.
export STET_CACHE="$work/cache"

stet new "$work/user" tool empty
cd "$work/user"
stet add "$package" local/bursts

# Prints README.md's code block number $2, of those in the language $1.
readme_block() {
  awk -v opening="\`\`\`$1" -v wanted="$2" '
    /^```/ { is_inside = $0 == opening && ++seen == wanted; next }
    is_inside
  ' "$package/README.md"
}

for example in $(seq "$(grep -c '^```stet$' "$package/README.md")"); do
  readme_block stet "$example" > src/main.stet
  stet release
  out/main > "$work/printed"
  readme_block text "$example" | diff - "$work/printed"
done
