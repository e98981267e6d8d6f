# What the scripts here share. It has no #! line, so it isn't run as a test itself.

expect() {
  [ "$1" = "$2" ] || { echo "expected '$2', but got '$1'"; exit 1; }
}

# Runs the built program with 8M, and notes its peak resident memory, in KiB, in the file `peaks`.
terrain() { env time -q -a -o peaks -f "%M $1" "$PROGRAM" --memory 8M "$@"; }

# No run of `terrain` took twice its 8M.
expect_little_memory() {
  awk '$1 > 16 * 1024 { print $2 " took " $1 " KiB"; over = 1 } END { exit over || NR == 0 }' peaks
}

# This doesn't depend on the order of the triangles.
triangles_sum() { terrain triangles "$1" | LC_ALL=C sort | cksum; }

# Prints a comb of 10,000 corners, whose teeth cover the odd columns of a grid of 1,000 by 1,000.
comb_outline() {
  awk 'BEGIN {
    for (i = 0; i < 2500; i++) {
      x = 2 * int(i / 5) + 0.6 + 0.18 * (i % 5)
      printf "%.2f -1\n%.2f 1000\n%.2f 1000\n%.2f -1\n", x, x, x + 0.08, x + 0.08
    }
  }'
}
