# The shell scripts here read this in. It has no #! line, so it isn't run as a test.

# expect ACTUAL WANTED
expect() {
  [ "$1" = "$2" ] || { echo "expected '$2', but got '$1'"; exit 1; }
}
