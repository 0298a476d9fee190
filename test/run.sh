#!/bin/sh
# Tries the built program, $PROGRAM, on each exit code and on large sites.
set -eu

# Runs the program, saves what it prints in the files out and err, and checks its exit code.
expect_exit() {
  expected=$1
  shift
  code=0
  "$PROGRAM" "$@" > out 2> err || code=$?
  [ "$code" = "$expected" ] || { echo "$*: expected exit $expected, got $code: $(cat err)"; exit 1; }
}

expect_lines() {
  found=$(grep -cF -- "$2" out || true)
  [ "$found" = "$1" ] || { echo "expected $1 lines with '$2', but found $found"; exit 1; }
}

# Prints a site in which each of $1 meters moves $2 fields to a new layout, and one display reads
# them all. The first $3 meters have a bridging release.
meters() {
  awk -v meters="$1" -v fields="$2" -v bridged="$3" 'BEGIN {
    for (f = 0; f < fields; f++) names = names " f" f
    for (m = 0; m < meters; m++) {
      for (v = 1; v <= 2; v++) {
        print "layout r" m, v
        for (f = 0; f < fields; f++) print "field f" f, 4 * (v * fields + f), "u32le reading", f
      }
      print "program meter" m "\nrelease 1\nwrites r" m, 1, names
      if (m < bridged) print "release 1.5\nwrites r" m, 1, names "\nwrites r" m, 2, names
      print "release 2\nwrites r" m, 2, names
    }
    print "program display"
    for (v = 1; v <= 2; v++) {
      print "release", v
      for (m = 0; m < meters; m++) print "reads r" m, v, names
    }
  }'
}

meters 100 100 100 > bridged.site
expect_exit 0 bridged.site
expect_lines 201 '[reversible] Replace'
expect_lines 1 '101. [reversible] Replace display 1 with 2.'

expect_exit 0 --pairs bridged.site
expect_lines 1 "200 pairs of releases can't run together."

meters 300 10 150 > mixed.site
expect_exit 1 < mixed.site
expect_lines 1 'Stop together: meter150, meter151,'
expect_lines 151 'Why not'
expect_lines 150 'a bridging release'

sed 's/^reads/watches/' bridged.site > watched.site
expect_exit 0 watched.site
expect_lines 200 'Also pause display'

printf 'cover meter0 display\ncover meter1 meter2\n' | cat watched.site - > uncovered.site
expect_exit 3 uncovered.site
expect_lines 1 'is lost on replacing meter0.'

# Prints a site of twelve programs with $1 releases each. Each release watches another one.
dozen() {
  awk -v releases="$1" 'BEGIN {
    for (p = 0; p < 12; p++) print "layout r" p, 1 "\nfield x 0 u8 reading"
    for (p = 0; p < 12; p++) {
      print "program p" p
      for (v = 0; v < releases; v++) {
        print "release", v "\nwrites r" p, 1, "x\nwatches r" (p + v + 1) % 12, 1, "x"
      }
    }
  }'
}

# At first they're a ring, so whichever goes first takes them all out.
dozen 5 > dozen.site
expect_exit 0 dozen.site
expect_lines 1 'The upgrade takes 12 steps'

echo 'cover p0 p6' >> dozen.site
expect_exit 3 dozen.site
expect_lines 1 'cover p0 p6 (line 217) is lost on replacing p'

printf 'program late\nrelease 1\nreads r0 2 f0\n' | cat mixed.site - > unsafe.site
expect_exit 3 unsafe.site
expect_lines 1 'late 1 reads r0.f0'

# Prints a site in which one program takes over ten running totals from each of $1 meters. The
# first $2 meters don't write them.
totals() {
  awk -v meters="$1" -v silent="$2" 'BEGIN {
    for (f = 0; f < 10; f++) names = names " f" f
    for (m = 0; m < meters; m++) {
      print "layout r" m, 1
      for (f = 0; f < 10; f++) print "field f" f, 4 * f, "u32le total", f
      print "program meter" m "\nrelease 1"
      if (m >= silent) print "writes r" m, 1, names
      print "release 2"
    }
    print "program totals\nrelease absent\nrelease 1"
    for (m = 0; m < meters; m++) print "reads r" m, 1, names "\nwrites r" m, 1, names
  }'
}

totals 100 0 > handed.site
expect_exit 1 handed.site
expect_lines 101 'Why not'
expect_lines 1 'Why not meter99 alone: totals 1 carries over r99.f0 '

totals 1000 400 > stuck.site
expect_exit 3 stuck.site
expect_lines 4000 'which nothing installed writes'

printf 'layout R999 2\n' | cat stuck.site - > respelled.site
expect_exit 2 respelled.site
grep -qF 'records r999 and R999 differ only in case' err

expect_exit 2 missing.site
grep -qF 'no such file or folder' err

# Checks that --early adds $2 lines to the route for the site $1, and changes nothing else.
expect_early() {
  expect_exit 0 "$1"
  mv out plain
  expect_exit 0 --early "$1"
  expect_lines "$2" 'Can be done earlier'
  grep -vF 'Can be done earlier' out | cmp - plain
}

# Prints a site of 500 programs that each write $1 fields of one record, in among the others'. No
# two of its steps are tied, so each has to be compared with all that come before it.
interleaved() {
  awk -v fields="$1" 'BEGIN {
    for (f = 0; f < fields; f++) names = names " f" f
    for (p = 0; p < 500; p++) {
      print "layout bus", p
      for (f = 0; f < fields; f++) print "field f" f, 500 * f + p, "u8 reading"
      print "program p" p
      for (v = 1; v <= 2; v++) print "release", v "\nwrites bus", p, names
      if (p > 0) print "cover p" p - 1, "p" p
    }
  }'
}

interleaved 20 > interleaved.site
expect_early interleaved.site 499
expect_lines 499 'at any point from the start.'

# Each meter's first step is free, and its second only has to follow the display's.
meters 250 20 250 > long.site
expect_early long.site 498
expect_lines 249 'at any point after step 251.'
expect_early watched.site 0

# Prints a site of $1 bays, in which each old meter hands its total to a new one. They all read one
# clock. If $2 is 1, the new meters have a bridge that starts the total afresh.
bays() {
  awk -v bays="$1" -v afresh="$2" 'BEGIN {
    print "layout g 1\nfield t 0 u8 time\nlayout g 2\nfield t 8 u8 time"
    print "program clock\nrelease 1\nwrites g 1 t\nrelease 2\nwrites g 1 t\nwrites g 2 t"
    print "release 3\nwrites g 2 t"
    for (b = 0; b < bays; b++) {
      total = "reads bay" b " 1 e\nwrites bay" b " 1 e"
      print "layout bay" b, 1 "\nfield e 0 u32le kWh"
      print "program old" b "\nrelease 1\nreads g 1 t\n" total "\nrelease absent"
      print "program new" b "\nrelease absent"
      if (afresh) print "release 0\nreads g 2 t\nwrites bay" b, 1, "e"
      print "release 1\nreads g 2 t\n" total
    }
  }'
}

bays 300 0 > bays.site
expect_exit 1 bays.site
expect_lines 300 'Stop together: old'
expect_lines 0 'Total lost'

bays 150 1 > afresh.site
expect_exit 0 afresh.site
expect_lines 150 'Total lost: old'
