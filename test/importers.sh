# What the scripts that import the package share. They start in the package's folder, and source
# this file. It has no #! line, since `stet test --scripts` would then run it as a test of its own.
set -e

package=$PWD
work=$(mktemp -d)
trap 'rm -rf "$work"' EXIT

quietly() { "$@" > "$work/log" 2>&1 || { cat "$work/log"; exit 1; }; }

# Goes to a new project named $1, which imports the package.
start() {
  mkdir -p "$work/$1"
  cd "$work/$1"
  cp "$package/package.stet" .
  quietly stet add "$package" acme/ratio_alarm
}

# Builds or releases the program on standard input, as out/main.
build() { mkdir -p src out; cat > src/main.stet; quietly stet build src/main.stet --dev -o out/main; }
release() { mkdir -p src; cat > src/main.stet; quietly stet release; }

# Runs that program, which has to print $1.
prints() {
  output=$(out/main 2> "$work/log") || { cat "$work/log"; exit 1; }
  [ "$output" = "$1" ] || { printf 'expected:\n%s\nbut got:\n%s\n' "$1" "$output"; exit 1; }
}

# Lists the public functions and constants, as the current project sees them.
public_names() {
  stet doc acme/ratio_alarm --quiet | grep -Eo ' (fn|const) [A-Za-z0-9_.]+' | cut -d ' ' -f 3 |
    LC_ALL=C sort
}

# Prints README.md's first example below the heading $1.
example() {
  sed -n "/^$1/,\$p" "$package/README.md" | awk '/^```/ { fences += 1; next } fences == 1'
}
