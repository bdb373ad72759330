# Helpers for the scripts that try the package as its users do. They start in the package's folder.

package=$PWD
projects=$(mktemp -d)
trap 'rm -rf "$projects"' EXIT

# Makes a fresh project of the program on standard input, adds the package, and releases it.
release() (
  name=$1
  mkdir "$projects/$name"
  cd "$projects/$name"
  stet new . tool empty < /dev/null > /dev/null
  rm -f src/* test/*
  cat > src/main.stet
  if ! { stet add "$package" local/turns && stet release -v; } > "../$name.log" 2>&1; then
    cat "../$name.log"
    echo "$name: the release failed"
    exit 1
  fi

  out/main > "../$name.printed"
)

expect_last_line() {
  printed=$(tail -n 1 "$projects/$1.printed")
  [ "$printed" = "$2" ] || { echo "$1: expected '$2', but it printed '$printed'"; exit 1; }
}
