#!/bin/sh
# A program that imports the package has to be ready to release, whatever its type of id. These are
# two types that the prover can't prove the package's own claims for, so nothing may ask it to.
set -e
package=$PWD
scratch=$(mktemp -d)
trap 'rm -rf "$scratch"' EXIT

stet new "$scratch/app" tool empty
cd "$scratch/app"
stet add "$package" ui/focus
cat > src/main.stet <<'END'
import ui/focus { FocusManager }

fn steers<Id: Key + Copy + Owned>(id: Id) -> Bool {
  var screen = FocusManager<Id>.new()
  screen.add(id)
  screen.steer(:right)
}

fn main() { Console.print("{steers<u8>(1)} {steers<Int?>(1)}") }
END
stet prove
