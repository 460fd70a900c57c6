# What the scripts share. It has no #! line, so it isn't run as a test.

# Prints the rate that the sweep's output in the file $1 recommends.
recommended_rate() { tr -d , < "$1" | awk '/^The loop can take/ { print $5 }'; }

# Succeeds if the sweep's output in the file $1 has the pile-up warning.
has_pile_up_warning() { grep -q 'wave is short' "$1"; }

# Checks that a sweep with the remaining options recommends a rate from $1 to $2, with no pile-up
# warning. It leaves the output in the file out.
expect_rate() {
  low=$1
  high=$2
  shift 2
  "$PROGRAM" sweep "$@" > out
  rate=$(recommended_rate out)
  [ "$rate" -ge "$low" ] && [ "$rate" -le "$high" ] && ! has_pile_up_warning out ||
    { echo "sweep $*"; cat out; exit 1; }
}
