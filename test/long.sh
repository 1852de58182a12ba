#!/bin/sh
# Runs a very long conversation, the largest amounts and a huge line through the built program.
set -eu

round=0
while [ "$round" -lt 200 ]; do
  cat <<'END'
chop an onion
fry it in butter
add half a cup of stock
put half of it in another bowl
wait an hour
bin it
END
  round=$((round + 1))
done > in
echo serve >> in
"$PROGRAM" < in > out
grep -q '^- 200 onions$' out

printf 'boil 100 kg of pasta in 100 litres of water for a week\nserve\n' | "$PROGRAM" > out
grep -q 'Time: 168 hours' out

printf 'boil 100 kg of potatoes in water\ndrain them\nserve\n' | "$PROGRAM" > out
grep -q 'BOILED POTATOES' out

printf 'boil 100 kg of pasta in 100 litres of water\nreserve half the water\npour off the water\nlook\n' |
  "$PROGRAM" > out
grep -q '^- In the bin: 50000 ml water.$' out

head -c 1000000 /dev/zero | tr '\0' 'x' | "$PROGRAM" > out
grep -q "I don't know what you mean" out
