# How the scripts here set up a program that imports the package. They read this file with `.`, and
# it has no #! line, so it isn't run as a test.
set -eu

package=$PWD
work=$(mktemp -d)
server=  # A script that starts a server puts its process id here, so that it's stopped.
trap '[ -z "$server" ] || kill "$server"; rm -rf "$work"' EXIT

# new_importer NAME [KIND] makes an empty tool, or another kind of program, and goes to its folder.
new_importer() {
  stet new "$work/$1" "${2:-tool}" empty >/dev/null
  cd "$work/$1"
  stet add "$package" local/twoway >/dev/null
}

# readme_importer NAME [KIND] makes one from the code after README.md's line <!-- example: NAME -->.
readme_importer() {
  new_importer "$@"
  awk -v mark="<!-- example: $1 -->" '
    $0 == mark { found = 1 }
    found && /^```/ { if (inside) exit; inside = 1; next }
    inside
  ' "$package/README.md" >src/main.stet
  test -s src/main.stet || { echo "README.md has no example named $1" >&2; exit 1; }
}

# Releases and runs the program, which has to print just what's on standard input.
expect_release_prints() {
  cat >expected
  stet release
  out/main >printed
  diff expected printed
}
