#!/bin/sh
# Uses the package from another project. The compiler allows an importer less than it allows the
# tests in this one, such as printing a type by its parts.
set -eu

package=$PWD
work=$(mktemp -d)
trap 'rm -rf "$work"' EXIT
cd "$work"
stet new app tool empty > /dev/null
cd app
stet add "$package" local/lockstep > /dev/null

# Runs the program on standard input, and compares what it prints with the argument.
prints() {
  cat > src/main.stet
  printed=$(stet run src/main.stet)
  [ "$printed" = "$1" ] || { printf 'expected:\n%s\nprinted:\n%s\n' "$1" "$printed"; exit 1; }
}

prints 'sequence([emit(1), pause])' <<'END'
import local/lockstep { Program, emit, pause, sequence }

fn main() {
  program: Program<Int, Int, Int> = sequence([emit(1), pause()])
  Console.print("{program}")
}
END
