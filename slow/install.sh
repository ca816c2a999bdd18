#!/bin/sh
# Adds the package to a new project, as a user would, and runs and proves the README's example.
# `stet add` can report a guard or a loop as unproved even when `stet prove` passes here.
# That takes over a minute, so the gate leaves this out. Run it from the top of the package.
set -eu

package=$PWD
work=$(mktemp -d)
trap 'rm -rf "$work"' EXIT
cd "$work"
stet new user tool empty
cd user

stet add "$package" local/framepack >../added 2>&1 || { cat ../added; exit 1; }
if grep -iE 'unproved|not proved|may not terminate' ../added; then exit 1; fi

sed -n '/^```stet$/,/^```$/p' "$package/README.md" | grep -v '^```' >src/main.stet
sed -n '/^It prints:$/,/^[^ ]/s/^    //p' "$package/README.md" >../expected
stet run src/main.stet >../printed
diff ../expected ../printed

# A user's proof takes in some of the package's claims, without the proofs that are saved here.
stet prove
