#!/bin/sh
# Plays the built program, $PROGRAM, through a pipe.
set -e

printf '\nask fenn hands\nname me\n' > moves
"$PROGRAM" --supper 1 < moves > first
"$PROGRAM" --supper 1 < moves > second
cmp first second
grep -q 'hold out your palm' first

# A supper that was chosen at random can be played again by its number.
"$PROGRAM" < moves > first
"$PROGRAM" --supper "$(sed -n '1s/.*supper \([0-9]*\))/\1/p' first)" < moves > second
cmp first second

# A line of ten million bytes is only a misunderstanding.
{ echo; head -c 10000000 /dev/zero | tr '\0' x; echo; } | "$PROGRAM" --supper 1 > long
grep -q "doesn't follow" long

# So is a question of a million words, if the last is misspelled.
{ echo; printf 'ask fenn hands '; yes your | head -n 1000000 | tr '\n' ' '; echo rde; } |
  "$PROGRAM" --supper 1 > long
grep -q "doesn't know one of those words" long
tail -n 1 long | grep -q '4 questions left'

# A why may repeat its one name a million times, but can't end with a second.
{ echo; for last in fenn orme; do
  printf 'why not '; yes fenn | head -n 1000000 | tr '\n' ' '; echo $last
done; } | "$PROGRAM" --supper 1 > long
test "$(grep -c '^Suppose Dr Fenn were dead' long)" = 1
grep -q '^Say "why" alone' long
tail -n 1 long | grep -q '4 questions left'

# A wrong title, a "who" or a second question is noticed after a million words.
{ echo; for last in 'red mrs' 'hands who' 'red wore'; do
  printf 'ask fenn '; yes and | head -n 1000000 | tr '\n' ' '; echo "$last"
done; } | "$PROGRAM" --supper 1 > long
grep -q '^Begin with the one' long
test "$(grep -c '^Ask about one thing' long)" = 2
tail -n 1 long | grep -q '4 questions left'

# A folder is input that can't be read.
status=0
"$PROGRAM" --supper 1 < . > unread 2> complaint || status=$?
test "$status" = 1
grep -q '^coldest-hand: ' complaint
