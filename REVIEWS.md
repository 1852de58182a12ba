# Reviews

## 2027-01-08, at 239aba1
I read the code, and ran about 200 hand-written recipes through the built program: separating, covers, steaming,
roasts, draining, blame, and everyday wordings of amounts and times. About 275,000 random conversations gave no
panic, and none took over 5 seconds. Nor did 2,000 instructions, a week's wait with 20 pots, a line of a megabyte,
CRLF, bad UTF-8 or his own output piped back in. I saw no weight go missing and no change undone.

A slash separates the lines that I typed.

### Bugs, worst first
1. **"Finish in the oven" ends the meal with an empty plate.**
   - Input: `fry 2 steaks with salt for 2 minutes / finish in the oven at 200 for 10 minutes / rest for 5 minutes /
     serve`.
   - Right: he bakes the steaks and carries on, or he refuses the line (rule 5). It's a common step, and no order to
     serve.
   - Got: "I serve the beef from the pan in the tin in the oven at 200°C for 10 minutes", then "The plate is empty"
     and no stars. The program exits, so the dinner is lost. "Finish with 15 g butter" also ends the meal at once.
2. **A range of times in two units is added up.**
   - Input: `bake 2 potatoes with salt for 45 minutes to 1 hour / serve`.
   - Right: 1 hour, since NOTES.md has him take the second time of a range. "For 1 hour" gets four stars.
   - Got: 1 hour 45 minutes, burnt potatoes, no stars, and the blame on me. Likewise "30 seconds to 1 minute" is
     90 seconds, and "5 minutes to 10 minutes" is 15.
3. **Food that I add to a measured ingredient lands in some other vessel, which puts separated eggs back together.**
   - Input: `separate 4 eggs / add the yolks to 100 g sugar / whisk / look`.
   - Right: the yolks are with the sugar, and the whites are still by themselves. I said where the yolks go, and
     NOTES.md only lets him put them back if I don't.
   - Got: bowl 2 has "the beaten eggs, made of 4 egg yolks, 4 egg whites and 100 g sugar". "Whisk the yolks into
     500 ml milk" and "add the whites to 100 g sugar" do the same. Without separating, `fry 200 g bacon / crack 2 eggs
     into a bowl / add the eggs to 100 g flour` tips both into the hot pan of bacon.
4. **"Stirring" or "whisking" is dropped without a word when I add something.**
   - Input: `melt 30 g butter in a pot / add 30 g flour, stirring / add 400 ml milk, stirring constantly / simmer
     until thick / serve`.
   - Right: béchamel and five stars, as with "stir" on lines of its own, or else a refusal. He does precisely what I
     say (SPEC.md).
   - Got: he never stirs, and then says 'Lumps! Flour gets stirred in BEFORE it meets hot liquid. I blame instruction
     2, "add 30 g flour, stirring"'. No stars. `put 2 egg yolks in a bowl / slowly pour in 200 ml oil, whisking
     constantly / serve` is RAW EGG YOLKS, though "whisk in 200 ml oil" makes mayonnaise.
5. **Of "until cooked and golden", he only heeds the last word.**
   - Input: `roast a chicken with salt at 220 until cooked and golden / serve`.
   - Right: he roasts it until it's both, or refuses. "Until golden and cooked" takes 59 minutes and gets four stars.
   - Got: he stops after 34 minutes 30 seconds, says "You served the chicken RAW", and gives no stars. So it goes with
     `fry 2 chopped potatoes in oil with salt until tender and golden`. `fry 1 chopped onion until golden and soft`
     never browns.
6. **"Take it out" leaves the roast in the oven.**
   - Input: `put a chicken in a tin / add 4 potatoes / roast at 200 for 1 hour / take it out / look`.
   - Right: the tin comes out, as it does for "take it out of the oven", or if I season it just before roasting. "It" is
     the latest food (NOTES.md), which is all that he has just roasted.
   - Got: "I put the potatoes from the tin in the bowl". The chicken stays at 200°C, and if I then serve, he blames
     instruction 1 because it never reached the plate.
7. **The recipe says that custard is an omelette.**
   - Input: the ticket's first case, `separate 4 eggs / whisk the yolks with 50 g sugar / whisk in 500 ml milk / stir
     over low heat until thick / serve`. Yolks from the pantry do the same.
   - Right: the recipe tells what really happened (rule 6), and there was never an omelette.
   - Got: the dish is CUSTARD, but step 4 says "The omelette cooks through", and the plate has "the omelette (cooked),
     made of 4 egg yolks and 50 g sugar; 500 ml milk". Hollandaise is "the mayonnaise" in the same way, if the yolks
     were first whisked with lemon juice.
8. **A stick of cinnamon weighs as much as a stick of butter.**
   - Input: `heat 500 ml milk / add a stick of cinnamon`.
   - Right: a few grams, or a refusal, as for "2 chillies".
   - Got: "I put 113 g cinnamon in the pot".

### For the owner to decide
These follow NOTES.md or look deliberate, but could hurt a cook.
- A chocolate mousse with its yolks stirred in gets no stars, and "You served the egg yolks RAW". The ticket names
  mousse as a reason to separate eggs.
- He separates eggs that have boiled for 7 minutes, since they take a little longer to cook through. He also separates
  "3 beaten eggs", since "beaten" only means cracked.
- An amount without "of the" always fetches, even to serve or bin. `fry 200 g chicken / serve 100 g chicken` serves
  raw chicken from the pantry, and after frying eggs, "plate one egg" plates a raw one in its shell.
- `look` shows "chicken (browned)" both when it's cooked through and when it's still raw inside.
- With a time and an "until", as in "bake 2 potatoes for 10 minutes until tender", he stops at the time, and doesn't
  say that they aren't tender.
- "Discard the sauce" bins the chicken that's in it too.

## 2027-01-08, second review, at 76bb462
I read the code, and ran about 250 hand-written recipes through the built program, where the first review didn't look:
the names of sauces, two sauces at once, mashing, "on both sides", what follows "until", questions, bread, and how dishes
are named. Pouring half a mixture back and forth 30 times, and 300 lots of 100 kg in one pot, took under a second. I saw
no panic, no weight go missing and no change undone. The code hasn't changed, so the eight bugs above still stand.

### Bugs, worst first
1. **The name of a sauce means any sauce, or even the pasta.**
   - Input: `boil 200 g pasta in salted water / bin the mayonnaise / look`. Also `whisk 2 egg yolks with 200 ml oil /
     whisk 45 ml oil with 15 ml vinegar / serve the mayonnaise`.
   - Right: he refuses the first, since there's no mayonnaise. In the second, he serves what he has just called mayonnaise.
   - Got: the pasta goes in the bin, and he blames me for the waste. The second is VINAIGRETTE. With béchamel and then
     tomato sauce made, "add 50 g cheese to the white sauce" puts it in the tomato sauce.
2. **"Mash the potatoes" also mashes the meat, and the recipe doesn't say so.**
   - Input: `roast a chicken with 4 potatoes and salt / mash the potatoes / look / serve`.
   - Right: only the potatoes change, as with "chop the potatoes", or he refuses. The step tells what happened (rule 6).
   - Got: "I mash the potatoes in the tin", but `look` has "1400 g chicken (mashed, browned)", and it's CHICKEN AND POTATO
     MASH. Steaks on the same plate become BEEF MASH, and "crush the garlic" mashes the chicken in its pan.
3. **"On both sides" makes him do a job that I never asked for.**
   - Input: `heat 500 ml milk / put 200 g fish on the board / coat with flour on both sides / look`.
   - Right: the floured fish stays on the board, as it does without those three words. He does precisely what I say.
   - Got: he flours and flips it, then says "I put the fish and flour from the board in the pot", and blames me for lumps.
     "Butter the bread on both sides" adds 2 g salt and 1 g pepper. "Brown 2 steaks on both sides" earns "That did nothing".
4. **"Is it done?" serves the meal and exits.**
   - Input: `fry 200 g chicken with salt for 1 minute / is it done? / fry for 10 minutes / serve`.
   - Right: he answers or refuses, and the meal goes on (rule 5). "Done" means "serve", but this is a question.
   - Got: RAW CHICKEN and no stars, and the last two lines are never read. `fry 2 steaks with salt, well done` also ends
     the meal at once. This is akin to the first review's bug 1, but with another word.
5. **"Cook until the chicken is done" cooks some other food.**
   - Input: `fry 200 g chicken with salt for 1 minute / chop a lettuce / cook until the chicken is done / serve the chicken`.
   - Right: he goes on until the chicken has cooked through, as he does for "wait until the chicken is done", or refuses.
   - Got: he cooks the lettuce in a second pan, stops after 50 seconds, and then says "You served the chicken RAW".
6. **Draining simmered meat overcooks it on the spot.**
   - Input: `simmer 400 g chicken in salted water for 25 minutes / drain / serve`.
   - Right: no complaint and three stars, as with "take it off the heat" before the draining. NOTES.md leaves the pot on the
     heat, but it has only had 5 more seconds on low.
   - Got: in the draining step itself, "The chicken turns to rubber", 'I blame instruction 2, "drain"', and no stars. So it
     goes for 500 g beef after 15 minutes, and for 2 eggs after 8.
7. **"Cook in the pan" cooks the oil, and leaves the food out.**
   - Input: `heat oil in a pan / whisk 2 eggs with salt / cook in the pan for 3 minutes / serve`.
   - Right: he cooks the eggs, as he does for "cook it in the pan". Recipes often leave out the "it".
   - Got: "I cook the oil in the pan", the dish is OIL, and he blames me because the eggs were never served. "Bake in the
     tin", with cake mixture in a bowl and a greased tin, gives MELTED BUTTER.
8. **A time that's given twice is added up.**
   - Input: `fry 2 steaks with salt for 6 minutes (3 minutes per side) / serve`.
   - Right: 6 minutes, or a refusal. "For 3 minutes per side" gets four stars.
   - Got: 9 minutes on each side, and BURNT BEEF. "For 90 minutes (1 1/2 hours)" is 3 hours, and "overnight (8 hours)" is
     16. This is akin to the first review's bug 2, but there's no range.
9. **"Add to pan 2 onions" loses the amount.**
   - Input: `heat oil in a pan / add to pan 2 chopped onions / look`.
   - Right: 2 onions in the only pan, or a refusal.
   - Got: 1 onion, in a new, cold "pan 2". "Add to pan 2 tbsp flour" measures one spoonful into it.
10. **"Grease a tin with 10 g butter" measures out 40 g.**
    - Input: `grease a tin with 10 g butter / look`.
    - Right: 10 g, since that's what I said.
    - Got: "I put 30 g butter and 10 g butter in the tin". "Grease a tin with oil" adds 30 g butter too, and "salt the
      water with 10 g salt" adds 12 g.
11. **"Until warm" and "until cool" don't wait for food to cool.**
    - Input: `heat 500 ml milk / let it cool until warm / add 30 g flour`.
    - Right: it cools, and there are no lumps, as after "let it cool".
    - Got: he doesn't wait, and blames me for flour in hot liquid. In `boil 1 litre milk / leave until cool / whisk in 2 egg
      yolks`, it stays at the boil with no word that it won't cool, and the yolks curdle.
12. **He says that a sauce was never going to thicken, as it thickens.**
    - Input: `whisk 2 egg yolks / whisk in 200 ml oil until thick`.
    - Right: no complaint, since it worked (rule 3).
    - Got: "The egg yolks turn thick and glossy", then "it was never going to happen like that. I blame instruction 2", then
      "That is mayonnaise". "Whisk 200 ml cream until thick" whips it, and earns the same complaint.

### For the owner to decide
These follow NOTES.md or look deliberate, but could hurt a cook.
- A loaf of 500 g flour that's baked "at 220 until golden" is DOUGH, raw, with no stars. Without "until golden" it's BREAD,
  with five. Letting shaped dough "rise again" is wasted effort.
- A saucepan is never "the pan". After `heat 500 ml milk in a saucepan`, "take the pan off the heat" fetches an empty pan
  and says "I leave the pan off the heat", while the milk cooks on. "The jug" is whichever bowl was used last.
- "Crack 2 eggs" with no vessel uses the latest one, even the pasta water, or the plate with dinner on it.
- Some names are far off. A pinch of sugar turns Mornay sauce into CUSTARD, scrambled eggs on toast are FRENCH TOAST, and
  fried chicken with cold water just poured on is CHICKEN STEW, with five stars.
- He refuses "for 2-3 minutes" and "for an hour and a half", which many recipes say.
