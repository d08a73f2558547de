#!/bin/sh
# Releases small programs that each use a few of the calls, since what a program has to prove
# depends on which ones it reaches. Run it from the package's top. With no cache it takes over a
# minute.
set -e
mkdir -p tmp

# The program is test/callers/$1.stet, with the line $2 at its top.
prints() {
  { echo "$2"; cat "test/callers/$1.stet"; } > "tmp/$1.source"
  test/callers/release.sh "tmp/$1.source" test/callers/example.stet > "tmp/$1.printed"
  diff - "tmp/$1.printed"
}

prints all_at_once <<END
worker 0: 0, 20, none
worker 1: 20, 0, none
END

prints large_amounts <<END
total 160000000000
worker 1: 20000000000, 0, none
END

prints wrong_total <<END
refused: the total isn't what the pairs and the leftovers cost
END

prints no_extra_cost <<END
accepted
worker 0 on job 1 costs 70, allowed: true
worker 0 on job 2, allowed: false
END

prints listed "must only panic explicitly" <<END
total 149
worker 0: 0, none, none
worker 1: 62, 0, none
END

prints no_guards "must only panic explicitly" <<END
worker 0: 0, 20, none
job 0 costs 30, and would add 0
job 1 costs 70, and would add 20
worker 1: 20, 0, none
job 0 costs 10, and would add 20
job 1 costs 30, and would add 0
END
