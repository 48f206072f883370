#!/bin/sh
# Releases the README's first example as a program of its own, with a claim about a call of the
# kernel. That proves the package's invariants again, with none of proofs/found/, which takes a few
# minutes. It also runs the other examples.
set -e
package=$(pwd)
app=$(mktemp -d)
trap 'rm -rf "$app"' EXIT
cd "$app"
mkdir src
cp "$package/package.stet" .
stet add "$package" firmware/stackless

# Prints the README's nth block in this language.
block() {
  awk -v language="$1" -v n="$2" \
    '/^```/ { is_wanted = $0 ~ language && ++seen == n; next } is_wanted' "$package/README.md"
}

for n in 2 3; do
  block stet $n > src/main.stet
  [ "$(stet run src/main.stet)" = "$(block text $n)" ]
done

block stet 1 |
  sed -e 's/^data Drive/must only panic explicitly\n\n&/' -e 's/bytes_read: Int/bytes_read: i128/' \
    -e 's/^  var kernel = .*/&\n  _ = steps_run(edit kernel)/' > src/main.stet
cat >> src/main.stet <<'END'

fn steps_run(edit kernel: Kernel<Drive>) -> Int {
  claim result <= 1

  var drive = Drive {}
  if kernel.dispatch(edit drive) is :idle { 0 } else { 1 }
}
END

stet release
[ "$(out/main)" = "$(block text 1)" ]
