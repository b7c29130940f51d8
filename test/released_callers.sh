#!/bin/sh
# Releases programs that import this package, from a project outside it. A caller's release proves
# some of the package's claims again, and can fail where the package's own proofs pass.
set -eu

package=$PWD
work=$(mktemp -d)
trap 'rm -rf "$work"' EXIT

stet new "$work/caller" tool empty >/dev/null
cd "$work/caller"
stet add "$package" local/midparse

# Prints README.md's nth block in a language.
readme_block() {
  awk -v opening="\`\`\`$1" -v wanted="$2" '
    $0 == "```" { is_inside = 0 }
    is_inside { print }
    $0 == opening && ++count == wanted { is_inside = 1 }
  ' "$package/README.md"
}

# Each example is a whole program, and the text block after it is what it prints.
count=$(grep -c '^```stet$' "$package/README.md")
for number in $(seq "$count"); do
  readme_block stet "$number" >src/main.stet
  stet release
  out/main >"$work/printed"
  readme_block text "$number" | diff - "$work/printed"
done

# A call that's added to the package has to be added to this program too.
every_call=$package/callers/every_call.stet
for name in $(sed -En 's/^pub fn ([A-Za-z]+\.)?([a-z_]+)\(.*/\2/p' "$package/midparse.stet"); do
  grep -q "\.$name(" "$every_call" || { echo "every_call.stet doesn't call $name"; exit 1; }
done

sed 's|^import midparse|import local/midparse|' "$every_call" >src/main.stet
stet release
out/main
