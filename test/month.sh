#!/bin/sh
# Plays the built game through pipes.
set -e

# A whole month, after a line that isn't UTF-8 and a 10 MB apology.
{
  printf '\377\376\000\n1\nsorry '
  yes 'so very' | head -c 10000000 | tr '\n' ' '
  printf '\n\n'
  for _ in $(seq 27); do printf '2\n\n'; done
} | "$PROGRAM" --seed 6 > month.txt
test "$(grep -c '^--- Day' month.txt)" = 28
grep -q 'Sorry for what, exactly' month.txt
# With the news about chores, that leaves 15 kindnesses, 4 waiting slights and 9 spoken ones.
grep -q '^Warmth: -7. You end as strangers' month.txt

# A 10 MB list is checked if its last word makes it loose, and otherwise counts at once.
list() { printf 'sorry '; yes 'taxi,' | head -n 2000000 | tr -d '\n'; echo "$1"; }
{ echo 1; list 'taxi too'; list 'taxi'; } | "$PROGRAM" --seed 6 > list.txt
test "$(grep -c "You're apologizing for the taxi?" list.txt)" = 1
grep -q "You're sorry about the taxi? Oh." list.txt

# On day 15, 10 MB lines about every subject, and then a 10 MB guess that counts.
long() { printf '%s ' "$1"; yes "$2" | head -c 10000000 | tr '\n' ' '; echo; }
{
  for _ in $(seq 14); do printf '1\n\n'; done
  echo 1
  for verb in guess ask diary; do long "$verb" 'belongings money ambitions company chores'; done
  long guess 'I say chores'
  printf 'yes\n\n'
  for _ in $(seq 13); do printf '1\n\n'; done
} | "$PROGRAM" --seed 6 > news.txt
grep -q 'One subject at a time' news.txt
grep -q 'To guess his news' news.txt
test "$(grep -c -e '--- the phone call ---' news.txt)" = 5
grep -q "You think it's about chores?" news.txt
grep -q '^Warmth: -6. ' news.txt

# "wishes" with 10 MB of marks lists them, and with 10 MB of other words it doesn't.
{ long wishes '?!'; long wishes wishes; } | "$PROGRAM" --seed 6 > wishes.txt
test "$(grep -c '(no idea yet)$' wishes.txt)" = 5
grep -q '^  money       (no idea yet)$' wishes.txt
grep -q "That isn't something you can do here" wishes.txt

# On day 18, a question mark after 10 MB of other marks, and then 10 MB about the skillet mess.
{
  for _ in $(seq 17); do printf '1\n\n'; done
  echo 1
  for verb in quit next; do long "$verb" '!' | tr -d '\n'; echo '?'; done
  for verb in sorry ask diary; do long "$verb" 'about the skillet mess,'; done
} | "$PROGRAM" --seed 6 > skillet.txt
test "$(grep -c "That isn't something you can do here" skillet.txt)" = 2
grep -q "You're apologizing for the skillet?" skillet.txt
grep -q "You're asking about the skillet?" skillet.txt
grep -q '^Day 17\. ' skillet.txt

# The first scene has to arrive before anything is typed.
mkfifo typed
"$PROGRAM" --seed 6 < typed > live.txt &
exec 3> typed
timeout 30 sh -c 'until grep -qs "You send him half" live.txt; do sleep 0.1; done'
echo quit >&3
wait $!
