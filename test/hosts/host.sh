# What the scripts that release a host have in common. They start in the package's folder.

package=$PWD
hosts=$(mktemp -d)
trap 'rm -rf "$hosts"' EXIT

fail() {
  echo "$1"
  exit 1
}

# Prints the example in README.md that has this text.
example() {
  awk -v wanted="$1" '
    /^```/ { if (index(block, wanted)) printf "%s", block; block = ""; inside = !inside; next }
    inside { block = block $0 "\n" }
  ' "$package/README.md"
}

# Makes a new project with this name, whose main program is the standard input, and goes there.
new_host() {
  host=$1
  cd "$hosts"
  stet new "$host" tool > /dev/null
  cd "$host"
  cat > src/main.stet
  rm src/main.tests
  stet add "$package" me/trail > log 2>&1 || fail "$host can't add the package: $(cat log)"
}

release() {
  stet release -v > log 2>&1 || fail "$host can't be released: $(cat log)"
}

# Runs the released program on the other arguments, and compares what it prints with the first.
expect_output() {
  expected=$1
  shift
  output=$(out/main "$@")
  [ "$output" = "$expected" ] || fail "$host $*: expected '$expected', but got '$output'"
}
