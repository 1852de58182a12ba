#!/bin/sh
# Runs a very long conversation, the largest amounts and a huge line through the built program.
set -eu

round=0
while [ "$round" -lt 200 ]; do
  cat <<'END'
chop an onion
fry it in butter
add half a cup of stock
put half of it in another bowl
wait an hour
bin it
END
  round=$((round + 1))
done > in
echo serve >> in
"$PROGRAM" < in > out
grep -q '^- 200 onions$' out

printf 'boil 100 kg of pasta in 100 litres of water for a week\nserve\n' | "$PROGRAM" > out
grep -q 'Time: 168 hours' out

printf 'boil 100 kg of potatoes in water\ndrain them\nserve\n' | "$PROGRAM" > out
grep -q 'BOILED POTATOES' out

printf 'boil 100 kg of pasta in 100 litres of water\nreserve half the water\npour off the water\nlook\n' |
  "$PROGRAM" > out
grep -q '^- In the bin: 50000 ml water.$' out

"$PROGRAM" > out <<'END'
knead 100 kg flour and 60 litres of water
bake it at 220 for 10 minutes
turn it down to low until cooked
take it out of the oven
slice it
gently put 100 litres of cream in a pan
boil 100 kg of pasta in 100 litres of water
drain it into the pan
serve everything in a bowl
END
grep -q '^- In the bin: 100000 ml water.$' out
if grep -q -e 'That did nothing' -e 'The plate is empty' out; then exit 1; fi

"$PROGRAM" > out <<'END'
roast 100 kg chicken
reduce the temperature to 100 for a week
whisk 100 litres of oil and 30 litres of vinegar
strain it into a pot
serve everything
END
grep -q '^Time: 171 hours 30 minutes' out
if grep -q -e 'In the bin' -e 'burnt' out; then exit 1; fi

"$PROGRAM" > out <<'END'
roast 100 kg chicken, 100 kg potatoes and 100 kg butter
turn off the oven and leave it in the oven for a week
boil 100 litres of stock
lower 100 kg carrots into the pot
turn it down to 100 for 20 minutes
blend the pot
strain it
serve everything
END
grep -q "I can't get the stock back out" out
if grep -q -e 'In the bin' -e 'burnt' out; then exit 1; fi

"$PROGRAM" > out <<'END'
steam 100 kg potatoes and 100 kg carrots for a week
put 100 litres of milk and 100 kg rice in a bowl
cover with foil and boil for 12 hours
simmer it with the lid on for a week
remove the foil
serve everything
END
grep -q 'STEAMED POTATOES' out
tr -s '\n ' ' ' < out | grep -q 'In the bin: [0-9]* ml water; 25000 ml milk\.'

round=0
while [ "$round" -lt 100 ]; do
  printf 'crack 100 kg eggs into bowl 1\nseparate 1999 of the eggs\n'
  round=$((round + 1))
done > in
printf 'separate the eggs and 100 kg eggs\nserve everything\n' >> in
"$PROGRAM" < in > out
grep -q '^- 202000 eggs$' out
grep -q '^- On the plate: 202000 egg yolks; 202000 egg whites.$' out

"$PROGRAM" > out <<'END'
roast 100 kg chicken and 100 kg potatoes until cooked through and golden
mash the potatoes off the heat for 1 day to 1 week
finish with 100 litres of milk, whisking
finish in the oven at 50 for 167 hours, 59 minutes and 59 seconds
all done
END
grep -q '^Time: 339 hours 30 minutes' out
if grep -q -e 'chicken (mashed' -e 'burnt' out; then exit 1; fi

"$PROGRAM" > out <<'END'
roast 100 kg chicken and 100 kg potatoes until risen and golden
mash in 100 kg butter off the heat for a week
whisk 100 kg flour and 100 kg eggs in a bowl
add 100 litres of milk, whisking it in
add 100 kg sugar and fold it through
bake until doubled
look
END
tr -s '\n ' ' ' < out > joined
grep -q 'In tin 1: 100000 g chicken (browned); 500 potatoes (mashed, browned); 100000 g butter (melted)\.' joined
if grep -q -e 'burnt' -e 'never going to happen' joined; then exit 1; fi

head -c 1000000 /dev/zero | tr '\0' 'x' | "$PROGRAM" > out
grep -q "I don't know what you mean" out
