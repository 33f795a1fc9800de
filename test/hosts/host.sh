# What the scripts that release a host have in common. They start in the package's folder.

package=$PWD
hosts=$(mktemp -d)
trap 'rm -rf "$hosts"' EXIT

fail() {
  echo "$1"
  exit 1
}

# Prints the example in README.md that has this text.
example() {
  awk -v wanted="$1" '
    /^```/ { if (index(block, wanted)) printf "%s", block; block = ""; inside = !inside; next }
    inside { block = block $0 "\n" }
  ' "$package/README.md"
}

# Prints the program that README.md's first commands write.
first_program() {
  example 'stet new' | sed '1,/^cat > /d; /^END$/,$d'
}

# Prints a program that makes every call, with this kind of identifier.
every_call() {
  cat "$package/test/hosts/every_call.txt" "$package/test/hosts/$1.txt"
}

every_call_output='[75, 65, 65, 75, 75, 25, 25] 3 false'

# Makes a new project with this name and this main program, and goes there.
new_host() {
  host=$1
  cd "$hosts"
  stet new "$host" tool > /dev/null
  cd "$host"
  printf '%s\n' "$2" > src/main.stet
  rm src/main.tests
  stet add "$package" me/trail > log 2>&1 || fail "$host can't add the package: $(cat log)"
}

release() {
  stet release -v "$@" > log 2>&1 || fail "$host can't be released: $(cat log)"
}

# Runs the released program on the other arguments, and compares what it prints with the first.
expect_output() {
  expected=$1
  shift
  output=$(out/main "$@")
  [ "$output" = "$expected" ] || fail "$host $*: expected '$expected', but got '$output'"
}
