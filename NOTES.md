# Notes
"I" is the cook, and "he" is the chef.

## Rules that must always hold
1. Everything I measured out is in a vessel, on the plate or in the bin, to the milligram. A separated egg is there
   as its yolk and its white.
2. What has happened to food stays happened: nothing unburns, unmelts or uncurdles, and nothing leaves the bin.
3. Each complaint points to the instruction of mine that caused the trouble. If drained food burns, that's never one
   from before the draining.
4. The same mistake angers the chef more each time, and only a new sauce calms him.
5. If he can't follow an instruction, he says so, and nothing in the kitchen changes.
6. The recipe at the end tells what really happened, with every step and every ingredient. It lists separated eggs
   once, as eggs.
7. A preparation such as "chopped" is applied to the food that I said it of, or he refuses.
8. Two food names with nothing between them never measure out two ingredients.
9. "Medium", said of food or a vessel, never changes an amount, a vessel or the heat.
10. Mixing, adding or pouring "gently" never changes the vessel or the heat from what "carefully" would give.
11. If he follows an instruction with a time, even one that only sets the oven, that time passes.
12. On the hob, or in an oven at 70°C or more, "until risen" never takes longer than "until cooked through".
13. When he chooses both the water and the time, food that I boil or simmer never browns or burns during that
    instruction, even if it boils over. "Until golden" or "until burnt" is my choice of time, so he takes the usual
    500 ml and does as he's told. Cheese on top of a dish that's simmered in the oven browns too.
14. Turning the heat up or down, or the oven off, never takes food out of the oven.
15. Turning the heat down never lights the hob or puts food in the oven, and just leaving food in an oven that's off
    never lights it.
16. In the same oven, a heavier joint never cooks through, browns or burns sooner than a lighter one of the same meat
    that's covered alike.
17. In the oven, nothing but another joint ever burns while it shares a vessel with an unburnt joint.
18. No solid pieces go in the bin with a liquid that I throw out by its name, and nothing solid with one that boils over.
19. Draining or straining never parts a sauce from its own liquid, and never bins anything that was in the vessel that
    I drain food into.
20. Merely covering or uncovering never moves food or changes a heat.
21. Covered food never dries out or burns sooner than it would uncovered, unless it boils over. Only a covered vessel
    over medium or high heat ever does that.
22. Separating moves nothing but egg.
23. If I say "stirring" or "whisking", he stirs or whisks, or else refuses.
24. Straight after I add food to other food in a bowl, pan, pot or tin, a plain "stir it in" moves nothing.
25. He never mashes pieces that his step doesn't name. Mashing in some food by name never mashes meat or fish that I
    didn't name.
26. "Finish" and "done" never end the meal as part of a cooking step or a question.

## Other rules

### The conversation
- An unknown word refuses the whole line. If one of a line's instructions can't be done, those before it stand and the
  rest are dropped.
- Refusals, `look`, `help` and `pantry` get no number, take no time and don't anger him.
- Every instruction takes some time, during which every vessel goes on cooking. Low heat never burns.
- A step names the motion that he made, even on food that it does nothing to, as in "chop the milk". He only says that
  he drained food, or took it off the heat, if there was liquid or heat.
- He refuses over 100 kg of an ingredient at once, a time of over a week, and an oven outside 50 to 300°C. A bare oven
  temperature above 300 is Fahrenheit.
- Output is wrapped at 78 columns. If the input isn't a terminal, each line is echoed after "> ".

### Food and amounts
- "Batter", "dough", "soup" and the names of dishes are food names, so he refuses "the pancake batter". A word that's
  the verb, as in "cream butter" or "butter bread", isn't one, and nor is "mixture".
- A preparation describes the food directly after it, or else the food before it ("all chopped": every food before it).
  He chops, grates or cracks food from the pantry if it can be, and "beaten" only means cracked. Food that's out must be
  in that state already. Salt, pepper, cinnamon and nutmeg come ground, and tinned tomatoes chopped.
- He refuses an amount that has no food after it. Pieces, fillets, cloves, bars, slices and rashers may follow the
  food, as in "2 salmon fillets".
- "A 200 g bar" is 200 g. One cup, can or pound may be restated in a more exact unit, as in "1 cup (250 ml)". He refuses
  any other amount in two parts, such as "1 lb 2 oz" or "a cup and a half".
- "Medium" is a size, like "large", in front of food or a vessel or straight after it ("2 onions, medium"). Anywhere
  else it's a heat.
- "Clean" and "separate" describe things, as in "a clean pan" or "a separate bowl". As a verb, "clean" is unknown.

### Which food, and which vessel
- "It", "the mixture" and the like mean the latest food that fits. Naming an ingredient that has been mixed in moves the
  whole mixture. Only solid pieces, or the liquid around them, can be picked out.
- "The rest" or "the rest of it" is what stayed behind when food was last divided. "The rest of the milk" or "the
  remaining milk" is the latest milk that stayed behind, or just "the milk" if none did.
- He refuses an instruction that takes two amounts of the same food that's out, or of one mixture. Equal shares of its
  parts, as in "half the flour and half the sugar", are one amount.
- There's no end of vessels. Food in a bowl moves to a pan, pot or tin when it has to be heated.
- Frying goes on in the pan or hot pot that's in use, but never with boiled, drained food unless I name that food or its
  vessel. Plain "oil" or "butter" names neither. Once that food has been moved to a pan, it's the pan in use.

### Times and goals
- Of a range with "to", such as "2 to about 3 minutes" or "45 minutes to 1 hour", he takes the second time.
- Whole hours, minutes and seconds make one time if they come together, in that order, and the later parts are under 60.
  He refuses any other instruction with two times, such as "1 hour (30 minutes per side)" or "1 minute, 30 seconds per
  side".
- With several goals, he goes on until each has come, or until he'd first give up on one. If one is to brown or burn, he
  chooses the heat and the water for that one. "Until cooked through and cool" or "and set aside" is two instructions.
- On the hob, or in an oven at 70°C or more, "risen", "rises" and "doubled" after an "until" mean "cooked through".
  Anywhere else he waits for yeast to raise the dough, as he does for "prove" or "let it rise" with no "until".

### The heat
- He refuses an instruction that gives a heat and a time or an "until", and then another heat.
- "Gently" is low heat with a verb of cooking, "preheat" or "put it on the heat", if I give no other level or degrees.
  Anywhere else it means "carefully", as in "stirring gently", "gently stirring", "gently reduce the heat" and "gently
  put it in the pot on the hob". "A gentle heat" is always low.
- If I turn the heat or "it" up, down or off, and the latest food isn't on a heat, he turns the latest vessel on the hob.
  With degrees, or for up or down with nothing on the hob, he turns the oven that's in use. A cold pan, pot or tin is
  lit, unless I say down or off.
- With no degrees, he refuses to turn down the heat if no vessel is on one, or if the food or vessel that I name isn't.
  An oven that's off is no heat.
- "Turn off the hob" and "take it out of the oven" or "the fridge" mean the latest vessel there. If there's none, he
  won't take the latest food off some other heat.
- Lowering food "in" or "into" something is putting it there. With "to" and a level or degrees, as in "lower the stock
  in the pot to low", it's a turn of the heat.
- "The temperature" is the heat, when I set it or turn it up or down.

### The oven
- Low, medium and high are 150, 180 and 220°C, unless I give degrees. "Bake it on low" means the oven too, and "roast it
  over low heat" the hob. Degrees for food on the hob leave the oven as it is.
- Turning the heat to some degrees, or any food up or down to them, sets the oven and moves no food. That goes for any
  words, such as "reduce to 160" or "drop the heat to 160", but a plain "set it to 160" puts food from elsewhere in the
  oven.
- If the food that he would act on is in the oven, every turn of it or of the heat sets the oven, even "set it to low",
  and is refused with no level or degrees. "The hob", stove, flame, gas or burner is then the latest vessel on the hob,
  and he refuses if there's none. He also refuses a turn that would move food to or from a vessel in the oven, such as
  "turn everything down".
- If I set or turn the oven with a time or an "until", he also waits that long, for the latest food in it unless I name
  other food there. With no food in it, he waits for a time and ignores an "until". "Preheat the oven until hot" always
  just sets it. For a pan that burns on the hob meanwhile, I was busy elsewhere.
- "Turn it off" and "turn off the heat", said of food in the oven, turn off the oven, and so does "turn everything off".
  "Stop cooking" and "take it off the heat" take that food out, and a bare "remove from the oven" empties it.
- Food in an oven that's off cools as it would outside. Leaving, resting, cooling or proving it "in the oven" only lights
  that if I give a level or degrees. "It" is then the latest food in there, unless that's to rise and has no yeast.
  Without "in the oven", resting, cooling or proving takes it out, as from a lit oven.
- Setting the oven, or putting or cooking any food in it, lights it for all that's in it. So does "turn it back on", said
  of food in it. Adding food to a vessel that's there already doesn't.

### Joints
- Chicken or beef that I measure by weight, over 500 g in one go, is a joint until it's cut or divided. Slices, cups and
  the like aren't weights. Breast, steak and mince never are joints, and "ground" meat, "beef mince" and "beef steak"
  count as those.
- "A chicken", "1 chicken", "another chicken" or "whole chicken" from the pantry is a joint of 1400 g. "Half a chicken"
  is 700 g and no joint, and "2 chicken" is two pieces of 200 g.
- In the oven, and only there, each joint takes longer to cook through, brown and burn in proportion to its weight:
  1.5 kg takes three times as long as 500 g, and over 5 kg counts as 5 kg. Liquid keeps its tin from browning for as long
  as it would around 500 g. If a lighter joint burns while he waits for a joint to cook or brown, he carries on.
- Other food beside an unburnt joint in the oven cooks and browns as usual, and then stays just browned. When no unburnt
  joint is left there, it goes on from that point.

### Cooking in water
- Any liquid that I ask for as "boiling" arrives boiling. He refuses "the boiling water" if the water that's out isn't.
  "Hot" and "warm" change nothing.
- If I boil, simmer, cook, heat or bake food in water and give no amount, he takes 500 ml if that lasts until the food
  has cooked through, and otherwise enough with some to spare. A time that I give adds none. He allows for a cover, and
  for boiling over. If that comes to over 100 litres, he refuses.
- Except when baking, he also tops up water that he chose earlier, and says by how much. So he does if I wait or stir
  "until tender". He only adds to water that I measured or divided if it has food in it, and I have him cook other food
  "in water".
- If he boils or simmers food in his own water for a goal that never comes, he gives up while it's wet.
- Liquid that boils away stays on the books with the rest of its food, at its measured weight, as "boiled dry".

### Pouring off a liquid
- A liquid is anything that he measures in ml, or soy sauce, honey or melted butter. "The sauce" and "the soup" aren't
  names of liquids, so "discard the sauce" bins the whole dish, with any pieces in it.
- If I name a liquid that solid pieces are sitting in, and have him move it or throw it out, he takes only the liquid and
  what pours with it, or as much of it as I say. Dumplings and poached eggs are pieces, and mashed food isn't. Cooking,
  plating or serving a liquid by name brings the pieces along.
- Oil and melted butter pour together, with nothing else. The other liquids pour together with salt, sugar, vanilla,
  mustard, cocoa, raw beaten egg, and any flour, leaven or melted food other than fat that's been stirred in. Herbs and
  spices stay.
- That liquid goes where I say. Otherwise "remove", "reserve", "take" and "set aside" put it in a bowl, and "discard",
  "drain", "strain", "pour off", "pour away" and "tip out" bin it. "Discard the oil in the pan" says where it is.
- "Pour", "put" or "transfer the oil" to somewhere else moves the oil that food is in, however little. "Add the oil"
  fetches fresh oil unless it's a third of what's in its vessel. "Reserve a cup of water" and "pour off 100 ml water"
  take it from the food, and "take 100 ml water" from the pantry.
- After I reserve some water, "it" and "add the water" mean the reserved water. Reserving more, throwing the water out
  and "pour the rest of the water" mean what's still on the food.
- He refuses to throw out or pour off a liquid that's part of a batter, dough, sauce or foam. So he does if it has boiled
  away from the food, or is under a third of the liquid there, like the vinegar in a stew, though a plain "drain the
  vinegar" then means "drain it".

### Draining and straining
- "Drain it" takes only the watery liquids, salt and sugar. Taking all the cooking liquid off food counts as draining it,
  in any words. Taking off fat doesn't, except that "drain the oil" answers for a later burn.
- "Drain the pasta into a bowl" moves the pasta, and bins the liquid that it was in. With only part of the pasta, the
  liquid stays. "It", "them", "the pot" or no name at all does the same, and if "it" is only liquid, he pours that across.
- In "drain it into the sauce", "it" is food in cooking water rather than the sauce, and "the sauce" isn't that water. He
  refuses to drain food into the liquid that it's in already, but "drain it back into the pot" bins its water or stock.
- If I strain or drain a sauce, a blended soup or a smoothie into another vessel or onto the plate, and it has no pieces,
  he pours it all across. Herbs and lumps aren't pieces, and tomatoes are until they're blended.
- He refuses any other straining of a sauce, even by its liquid's name ("strain the milk into a bowl"). A foam, a roux, a
  thin batter, or milk or cream that's mixed with raw egg counts as a sauce.
- He refuses to strain or drain a blended soup or a smoothie that has nowhere to go, even by its liquid's name, and even
  with pieces of up to twice the weight of its blended food. What he calls mash is neither. "Strain the stock into a
  bowl" takes only the soup's stock, and "pour off the stock" bins that.

### Stirring
- Adding, pouring or seasoning while "stirring" or "whisking" is stirring or whisking that food in, so he cracks an egg.
  It goes where it would without the word. In "melt it and, stirring, add flour", the word belongs to the adding.
  "Stirring it in", "whisking them through" and the like are then just that word, unless a place follows the "in".
- With a verb of mixing, those words change nothing. As he cooks, waits or does any other job for a time or until a goal,
  either means stirring, so a plain "wait 5 minutes, stirring" stirs the latest food. Otherwise he refuses them, as he
  does for food that's going in the bin. He also refuses "stop stirring".
- If my last instruction brought food to a bowl, pan, pot or tin that had some already, "stir it in" is "stir". Any verb
  may have brought it, even "crack", "drain" or "fry", but water that he only tops up doesn't count. That goes for every
  verb of mixing, with "it", "them" or no object, and "in" or "through".
- After any other instruction, even one that added to food on the board or the plate, "stir it in" moves the latest food
  to the vessel that he used before. If I say where, it goes there.
- A raw batter that's mixed with more liquid than it can hold thins out, and makes no dumplings. So does a raw dough, but
  only under a whisk.

### Mashing
- Mashing, crushing or blending food that I name leaves the other pieces there as they were, even if they've been stirred
  with it. Eggs in the shell and unmelted cheese are pieces. All that isn't a piece is worked in. With no food named, he
  mashes all that's in the vessel. His step lists the pieces, unless it calls them a soup, stew, curry, salad, stir-fry
  or tomato sauce.
- If I name food to "mash" in, into or through other food, he also mashes the vegetables and fruit that it goes into, and
  his step lists them. They're the ones that I name after that word or a "with". If I name none, as in "mash butter into
  the chicken", they're all those in that vessel, or none if any food there but garlic has been mashed. Meat or fish
  that's only part of "the sauce", "the stew", "the mixture" or "them" goes where that does, but stays whole.
- "Mash the potatoes in the pot" or "in the milk" only says where they are, if they're there, and so does "mash through
  the potatoes". "Mash a banana in the bowl" only says where to work, but "mash butter in the pot" mashes it in.
- A mash that he makes beside other pieces is "the mash", and moves without them unless they've been stirred. It has its
  own name on the plate, as in "baked chicken with potato mash". Crushed garlic makes no such mash.

### Covers
- "Cover", "put a lid on" and "cover with" a lid, foil, cling film or a tea towel cover a vessel, the board or the plate,
  and every cover acts alike. "Cover with water", or with or in any food, adds it.
- "Uncover", "take the lid off" and "remove the foil" uncover what I name, or else the covered thing that was handled
  last. So does "uncover it", and "the pot" is then a covered pot if there is one. Covering what's covered, or uncovering
  what isn't, is wasted effort. If I add a time or an "until", he also leaves that food for that long.
- He refuses to cover or uncover the bin, two places at once, part of some food or food that isn't out, or if I give a
  heat. "In the oven" only says where it is. "Cover a pot" fetches one, and "cover the pot" only if nothing is out.
- "Covered", "uncovered" and "with the lid on" or "off" go with cooking, leaving, resting, cooling, chilling or proving
  food. That includes setting it aside, putting it on a heat or in the fridge, and turning its hob up or down. He sees to
  the cover first, in the same step, and that's never wasted effort. He refuses them with any other job, both in one
  instruction, and "covered with" or "in" some food. "The covered pot" only says which pot.
- A cover stays on until I take it off or its vessel is emptied, and the plate's comes off when it's served. Adding,
  stirring, tasting, draining and taking food out don't disturb it.
- If my very next instruction after covering has him move all that food to a vessel of his choosing, to cook or chill it,
  he covers that one. He doesn't after a "covered" in passing, or if I say "uncovered".
- Steps say when a cover goes on or off. They say that food cooks under one, unless that's only for a moment in which it
  doesn't cook through, brown or burn. `look` says "covered".
- Under a cover, liquid boils away at a quarter of the rate, and food browns and burns at half the pace. A cover slows
  nothing else.

### Boiling over
- A vessel boils over once its liquid has boiled under a cover for 2 minutes on end, over medium or high heat, with milk,
  cream, pasta, rice or oats in it. Any amount of watery liquid will do. Fat, tomatoes, and whatever is part of a batter
  or a dough don't count.
- A quarter of that liquid then goes in the bin, with what would pour with it. He snatches off the cover, and cooking goes
  on at the same heat. The step tells all this, even if I was busy elsewhere. It angers him as lumps do, doesn't spoil the
  food, and isn't also waste.

### Steaming
- To steam pieces of food, he simmers them covered, in a clean pot, in water that he chooses. Then he uncovers them and
  drains them off the heat, all in one step. A time or an "until" works as for simmering. Food that cooks through this way
  is named "steamed" in place of "boiled". If it has become a sauce, as tomatoes can, he doesn't drain it.
- He refuses to steam what isn't in pieces, or if I give a liquid, a level, degrees, the oven or "uncovered". Eggs in the
  shell, dumplings and shaped dough are pieces, and seasoning or fat that's on pieces comes along. "Gently" is no level
  here, and a vessel that I name only says where the food is.

### Separating eggs
- Separating eggs is one step, which takes as long as cracking them and leaves no shell. Two fifths of the weight, rounded
  down to the milligram, is yolk and goes in a bowl that hasn't been used. The rest is white, and goes in another. They
  then act like yolks and whites from the pantry, but keep any cooking that they've had.
- "Separate 4 eggs" fetches them. "The eggs" or "them" are the latest lot that can be separated, in the shell or not, and
  whatever they're lying in. With none out, "the eggs" fetches two. "It" only takes eggs that are with the latest food.
  "2 of the eggs" takes one egg after another, and goes on to other vessels if it has to. "The yolks from the whites",
  either way round and with no amount, means "the eggs". Only with this verb is a plain "white" an egg white.
- He refuses to separate any other food, egg that's beaten, smashed, browned or cooked through, or too little to have a
  yolk. So he does if I give a heat, or say where to put them. "In the bowl" only says where they are, if they're in it.
- Straight after separating, "it" or "them" is the yolks, even if there's only one. If I add the yolks or the whites and
  don't say where, he only puts them back with their other half, as he left it, if there's nowhere else.

### Serving
- "Quit" and the end of the input mean "serve". If the plate is empty, he serves the food that was handled last.
- "Finish", "finished" and "done" mean "serve" only as a whole instruction, alone or after "I'm", "we're", "it's" or
  "all", in a sentence with no question mark. After an "until", "and it's done" isn't an instruction.
- "Finish in the oven" is putting food there, and "finish with" some food is adding it. With a heat as well, he adds it to
  the latest food. Apart from "until done", he refuses any other use of the three words, even "OK, done".
- If I name food and a vessel to serve it in, he looks for it there first. "It", "them" and "everything" name no food.
  "Serve the sauce over it" puts both on the plate.
- Pieces that were fried or roasted first make a soup or a stew in their own weight of liquid that has simmered.

### Waste
- Throwing out good food is waste, and so is never serving something. Leftovers, cooking water, spare fat and ruined food
  aren't, and nor is what's binned from the same vessel as ruined food.
- If any yolk or white from one separating is served, all the rest from it is a leftover. So are the other eggs that were
  fetched with those, and so are yolks and whites if one of those other eggs is served. Binning any is waste.
- The first cut of a cooked dough, batter, omelette or meringue isn't wasted effort, and the dish keeps its name. A second
  cut is. "Slice it" means the whole dish if its topping came ready cut.

### Blame
- He blames one instruction only once for one kind of trouble, and he never walks out.
- A burn is blamed on an instruction to cook that food, or just to wait. If I was busy elsewhere, it's the one that last
  put or left the food on that heat, and draining or uncovering food on the heat counts as leaving it there. So does
  relighting the oven or making it hotter. Merely covering it, turning the heat down or off, or uncovering what wasn't
  covered is never blamed. Overcooking and curdled eggs go the same way. Where one pan has several culprits, he names the
  one that ruined the most.
- Boiling over is blamed on whichever came last: covering it, taking its heat above low, or bringing that food and liquid
  together there. Stirring, waiting, cooking on at such a heat, going from medium to high, covering it again and adding
  more of either are never blamed.
- Lumps are blamed on the instruction that put the flour in that vessel, eggshell on the one that fetched the egg, and
  soured milk or split cream on the one during which it happened.
- Raw food and bathwater are blamed on the instruction that plated them, blandness on the one that served, too much salt
  or chilli on the largest helping of it, and unserved food on the one that fetched it.
- An empty plate is blamed on the serving if there's food left, and otherwise on whatever binned the last of the dinner.
  Water, fat and seasoning only count if there was nothing else.
