#!/bin/sh
# Runs a chapter of 10,000 words through the built program, $PROGRAM, on a bad network.
set -eu

opening() {
  echo 'writers Ann Bo Cy'
  awk 'BEGIN {
    for (word = 0; word < 49; word++) filler = filler " rain"
    for (p = 1; p <= 200; p++) print "> (" p ")" filler
  }'
}

# Gives each paragraph a scene of its own.
opening_in_scenes() {
  opening | awk '/^>/ { print "scene \"" NR - 1 "\"" } { print }'
}

# Prints the paragraphs and headings of one writer's final copy.
copy_of() {
  awk -v title="== $1's copy ==" '/^==/ { is_wanted = ($0 == title) } is_wanted && /^(  |-- )/' out
}

# Plays the file `story` with these options, and expects every writer to end with the same copy.
# That is left in the file `merged`, and the whole output in `out`.
play() {
  "$PROGRAM" story "$@" > out
  copy_of Ann > merged
  for writer in Bo Cy; do copy_of "$writer" | diff merged -; done
}

play_in_a_storm() {
  play --drop 50 --repeat 50 --crash 20
}

# Expects the file `expected` as the merged copy, once this sed script has edited that, and nothing
# to be overruled.
expect_merged() {
  sed "$1" merged | diff expected -
  grep -q 'Overruled edits: 0\.' out
}

without_filler='s/ rain//g'

# Ann reverses the paragraphs, while Bo types in each of them offline.
{
  opening
  echo 'Bo goes offline'
  awk 'BEGIN {
    for (p = 1; p <= 200; p++) {
      if (p > 1) print "Ann moves \"(" p ")\" before \"(" p - 1 ")\""
      print "Bo types \" note" p "\" after \"(" p ")\""
      print "wait 1"
    }
  }'
} > story

play_in_a_storm
opening | sed -n 's/^> (\([0-9]*\))/  (\1) note\1/p' | sort -t '(' -k 2 -n -r > expected
expect_merged ''

# Everyone makes random edits, and Cy is offline for half of them.
{
  opening
  printf '%s\n' 'improvise 250' 'Cy goes offline' 'improvise 500' 'Cy goes online' 'improvise 250'
} > story

play
[ "$(wc -w < merged)" -gt 10000 ]
grep -q "^Overruled: .*'s move of .* it overlaps " out

# Ann reverses the scenes, while Bo adds a closing line to each of them offline.
{
  opening_in_scenes
  echo 'Bo goes offline'
  awk 'BEGIN {
    for (s = 1; s <= 200; s++) {
      if (s > 1) print "Ann moves scene \"" s "\" before scene \"" s - 1 "\""
      print "Bo writes \"end" s "\" in scene \"" s "\""
      print "wait 1"
    }
  }'
} > story

play_in_a_storm
awk 'BEGIN { for (s = 200; s >= 1; s--) print "-- " s " --\n  (" s ")\n  end" s }' > expected
expect_merged "$without_filler"

# Everyone makes random edits to those scenes.
{
  opening_in_scenes
  printf '%s\n' 'Cy goes offline' 'improvise 500'
} > story

play
[ "$(grep -c '^-- ' merged)" -gt 200 ]
[ -z "$(grep '^-- ' merged | sort | uniq -d)" ]

# Ann cuts every other scene, while Bo types in each of them offline.
{
  opening_in_scenes
  echo 'Bo goes offline'
  awk 'BEGIN {
    for (s = 2; s <= 200; s += 2) {
      print "Ann cuts scene \"" s "\""
      print "Bo types \"note" s "\" after \"(" s ")\""
      print "wait 1"
    }
  }'
} > story

play_in_a_storm
awk 'BEGIN { for (s = 1; s < 200; s += 2) print "-- " s " --\n  (" s ")\n  note" s + 1 }' > expected
expect_merged "$without_filler"

# Ann rewords the end of each paragraph and splits that off, while Bo types there offline.
{
  opening | sed 's/^> (\([0-9]*\)).*/& <\1> end/'
  echo 'Bo goes offline'
  awk 'BEGIN {
    for (p = 1; p <= 200; p++) {
      print "Ann replaces \"<" p ">\" with \"[" p "]\""
      print "Ann splits before \"[" p "]\""
      print "Bo types \"note \" before \"<" p ">\""
      print "wait 1"
    }
  }'
} > story

play_in_a_storm
awk 'BEGIN { for (p = 1; p <= 200; p++) print "  (" p ") \n  note [" p "] end" }' > expected
expect_merged "$without_filler"

# Ann writes after the leftovers of every other scene, while Cy reverses the rest offline.
{
  opening_in_scenes
  echo 'Cy goes offline'
  awk 'BEGIN {
    for (s = 2; s <= 200; s += 2) {
      print "Ann cuts scene \"" s "\""
      print "Bo writes \"left" s ".\" in scene \"" s "\""
      if (s > 2) print "Cy moves scene \"" s - 1 "\" before scene \"" s - 3 "\""
    }
    print "sync"
    for (s = 2; s <= 200; s += 2) print "Ann writes \"end" s "\" after \"left" s ".\""
  }'
} > story

play
awk 'BEGIN {
  for (s = 200; s >= 2; s -= 2) print "-- " s - 1 " --\n  (" s - 1 ")\n  left" s ".\n  end" s
}' > expected
expect_merged "$without_filler"
