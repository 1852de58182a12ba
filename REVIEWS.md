# Reviews

## 2027-01-08, at 239aba1
I read the code, and ran about 200 hand-written recipes through the built program: separating, covers, steaming,
roasts, draining, blame, and everyday wordings of amounts and times. About 275,000 random conversations gave no
panic, and none took over 5 seconds. Nor did 2,000 instructions, a week's wait with 20 pots, a line of a megabyte,
CRLF, bad UTF-8 or his own output piped back in. I saw no weight go missing and no change undone.

A slash separates the lines that I typed.

### Bugs, worst first
1. **"Finish in the oven" ends the meal with an empty plate.**
   - Input: `fry 2 steaks with salt for 2 minutes / finish in the oven at 200 for 10 minutes / rest for 5 minutes /
     serve`.
   - Right: he bakes the steaks and carries on, or he refuses the line (rule 5). It's a common step, and no order to
     serve.
   - Got: "I serve the beef from the pan in the tin in the oven at 200°C for 10 minutes", then "The plate is empty"
     and no stars. The program exits, so the dinner is lost. "Finish with 15 g butter" also ends the meal at once.
2. **A range of times in two units is added up.**
   - Input: `bake 2 potatoes with salt for 45 minutes to 1 hour / serve`.
   - Right: 1 hour, since NOTES.md has him take the second time of a range. "For 1 hour" gets four stars.
   - Got: 1 hour 45 minutes, burnt potatoes, no stars, and the blame on me. Likewise "30 seconds to 1 minute" is
     90 seconds, and "5 minutes to 10 minutes" is 15.
3. **Food that I add to a measured ingredient lands in some other vessel, which puts separated eggs back together.**
   - Input: `separate 4 eggs / add the yolks to 100 g sugar / whisk / look`.
   - Right: the yolks are with the sugar, and the whites are still by themselves. I said where the yolks go, and
     NOTES.md only lets him put them back if I don't.
   - Got: bowl 2 has "the beaten eggs, made of 4 egg yolks, 4 egg whites and 100 g sugar". "Whisk the yolks into
     500 ml milk" and "add the whites to 100 g sugar" do the same. Without separating, `fry 200 g bacon / crack 2 eggs
     into a bowl / add the eggs to 100 g flour` tips both into the hot pan of bacon.
4. **"Stirring" or "whisking" is dropped without a word when I add something.**
   - Input: `melt 30 g butter in a pot / add 30 g flour, stirring / add 400 ml milk, stirring constantly / simmer
     until thick / serve`.
   - Right: béchamel and five stars, as with "stir" on lines of its own, or else a refusal. He does precisely what I
     say (SPEC.md).
   - Got: he never stirs, and then says 'Lumps! Flour gets stirred in BEFORE it meets hot liquid. I blame instruction
     2, "add 30 g flour, stirring"'. No stars. `put 2 egg yolks in a bowl / slowly pour in 200 ml oil, whisking
     constantly / serve` is RAW EGG YOLKS, though "whisk in 200 ml oil" makes mayonnaise.
5. **Of "until cooked and golden", he only heeds the last word.**
   - Input: `roast a chicken with salt at 220 until cooked and golden / serve`.
   - Right: he roasts it until it's both, or refuses. "Until golden and cooked" takes 59 minutes and gets four stars.
   - Got: he stops after 34 minutes 30 seconds, says "You served the chicken RAW", and gives no stars. So it goes with
     `fry 2 chopped potatoes in oil with salt until tender and golden`. `fry 1 chopped onion until golden and soft`
     never browns.
6. **"Take it out" leaves the roast in the oven.**
   - Input: `put a chicken in a tin / add 4 potatoes / roast at 200 for 1 hour / take it out / look`.
   - Right: the tin comes out, as it does for "take it out of the oven", or if I season it just before roasting. "It" is
     the latest food (NOTES.md), which is all that he has just roasted.
   - Got: "I put the potatoes from the tin in the bowl". The chicken stays at 200°C, and if I then serve, he blames
     instruction 1 because it never reached the plate.
7. **The recipe says that custard is an omelette.**
   - Input: the ticket's first case, `separate 4 eggs / whisk the yolks with 50 g sugar / whisk in 500 ml milk / stir
     over low heat until thick / serve`. Yolks from the pantry do the same.
   - Right: the recipe tells what really happened (rule 6), and there was never an omelette.
   - Got: the dish is CUSTARD, but step 4 says "The omelette cooks through", and the plate has "the omelette (cooked),
     made of 4 egg yolks and 50 g sugar; 500 ml milk". Hollandaise is "the mayonnaise" in the same way, if the yolks
     were first whisked with lemon juice.
8. **A stick of cinnamon weighs as much as a stick of butter.**
   - Input: `heat 500 ml milk / add a stick of cinnamon`.
   - Right: a few grams, or a refusal, as for "2 chillies".
   - Got: "I put 113 g cinnamon in the pot".

### For the owner to decide
These follow NOTES.md or look deliberate, but could hurt a cook.
- A chocolate mousse with its yolks stirred in gets no stars, and "You served the egg yolks RAW". The ticket names
  mousse as a reason to separate eggs.
- He separates eggs that have boiled for 7 minutes, since they take a little longer to cook through. He also separates
  "3 beaten eggs", since "beaten" only means cracked.
- An amount without "of the" always fetches, even to serve or bin. `fry 200 g chicken / serve 100 g chicken` serves
  raw chicken from the pantry, and after frying eggs, "plate one egg" plates a raw one in its shell.
- `look` shows "chicken (browned)" both when it's cooked through and when it's still raw inside.
- With a time and an "until", as in "bake 2 potatoes for 10 minutes until tender", he stops at the time, and doesn't
  say that they aren't tender.
- "Discard the sauce" bins the chicken that's in it too.
