# Sourced by the scripts that use the package from outside. It moves to a new project that imports
# the package, and that's removed when the script ends.

package=$PWD
work=$(mktemp -d)
trap 'rm -rf "$work"' EXIT
cd "$work"
stet new app tool empty > /dev/null
cd app
stet add "$package" local/lockstep > /dev/null

# Takes some text and then a command. Ends the script unless the command succeeds and prints that.
expect_output() {
  expected=$1
  shift
  printed=$("$@")
  [ "$printed" = "$expected" ] && return
  printf 'expected:\n%s\nprinted:\n%s\n' "$expected" "$printed"
  exit 1
}
