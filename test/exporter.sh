#!/bin/sh
# Adds the package to a new library, and releases that library for other languages.
#
# What a language can be passed is only checked in the library that exports it, so nothing inside
# this project shows that the package's types can be.
set -eu

package=$PWD
work=$(mktemp -d)
trap 'rm -rf "$work"' EXIT

cd "$work"
stet new host package empty
cd host
stet add "$package" local/bursts

cat > host.stet <<'END'
import local/bursts { Burst, Options, Unit }

export fn outline(times: [Int], options: Options) -> List<Burst> {
  copy bursts.in_times(times, options).bursts
}

export fn outline_in(times: [Int], unit: Unit) -> List<Burst> {
  copy bursts.in_times(times, Options { unit }).bursts
}
END
for language in python rust go c js; do
  stet release --lib "$language" host.stet -o "dist/$language"
done

# Every public type of plain data can be taken and returned, including any that's added later. That
# covers each option, as a field of Options. It leaves out generic types, and records such as Outline
# that only the package may build, which a library has to wrap in a handle of its own.
types=$(sed -En 's/^pub (type ([A-Za-z]+) =|data ([A-Za-z]+) ).*/\2\3/p' "$package"/*.stet)
test -n "$types"
{
  echo 'import local/bursts'
  for type in $types; do
    name=$(echo "$type" | tr A-Z a-z)
    echo "export fn pass_$name(take value: bursts.$type) -> bursts.$type { value }"
  done
} > host.stet
stet check host.stet --lib python,rust,go,c,js
