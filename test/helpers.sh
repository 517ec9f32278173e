# What the long scripts share. They read this with `.`, and it isn't a test itself.

# Takes a time limit in seconds and the program's arguments, and saves what it prints in `out`.
howold_within() {
  limit=$1
  shift
  timeout "$limit" "$PROGRAM" "$@" > out || { echo "$*: exit code $?"; exit 1; }
}

# Looks for some text in `out`, where several spaces count as one.
expect_line() {
  tr -s ' ' < out | grep -qF -- "$1" || { echo "expected '$1' in: $(head -40 out)"; exit 1; }
}

# Takes a seed and an awk program, which writes a description to `robot` and prints its trace. The
# program can draw a number with `below`, and print a run at the time `now` with `run`.
draw_robot() {
  echo "seed $1"
  awk -v seed="$1" '
    function below(n) { seed = (seed * 48271 + 11) % 2147483647; return int(seed / 7) % n }
    function run(handler, topic) {
      printf "%d start %s\n%d publish %s\n%d end %s\n", now, handler, now, topic, now, handler
    }
  '"$2" > trace
}

# Writes `robot`, which has one sensor and one timer, and a `trace` of 200,000 of their periods.
steady_walker() {
  printf 'sensor eye\nmotor leg\nhandler walk timer\nreads eye newest\nwrites leg\n' > robot
  awk 'BEGIN {
    for (n = 0; n < 200000; n++) {
      at = sprintf("%d.%02d", 1799000000 + int(n / 100), n % 100)
      printf "%s0 publish eye\n%s8 start walk\n%s9 publish leg\n%s9 end walk\n", at, at, at, at
    }
  }' > trace
}
