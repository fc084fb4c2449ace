#!/bin/sh
# Adds the package to a new program, as README.md says to, and releases that program.
#
# A user's release proves the package's claims again, and can refuse one that `stet prove` accepts
# here. So only a program outside this project shows that the package can be used.
set -eu

package=$PWD
work=$(mktemp -d)
trap 'rm -rf "$work"' EXIT

# A user has none of this machine's proofs.
export STET_CACHE="$work/cache"

stet new "$work/user" tool empty
cd "$work/user"
stet add "$package" local/bursts

# Prints README.md's code block number $2, of those in the language $1.
readme_block() {
  awk -v opening="\`\`\`$1" -v wanted="$2" '
    /^```/ { is_inside = $0 == opening && ++seen == wanted; next }
    is_inside
  ' "$package/README.md"
}

readme_block stet 1 > src/main.stet
stet release
out/main > "$work/printed"
readme_block text 1 | diff - "$work/printed"
