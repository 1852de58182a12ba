# Notes

## Open questions
- **Where does steam go?** SPEC.md allows only a vessel, the plate or the bin. So liquid that boils
  away stays on the books of its vessel, at its measured weight, and is described as boiled dry.
- **Which instruction causes a burn,** when one lights the hob and another lets time pass? An
  instruction to cook that food, or to wait, takes the blame. If the cook was busy elsewhere, it's
  the instruction that last left the food on that heat.
- **When is a sauce accidental?** Always. The chef takes steps and not the names of dishes, so
  nobody can order one.

## Rules that must always hold
1. Everything I measured out is in a vessel, on the plate or in the bin, to the milligram.
2. What has happened to food stays happened: nothing unburns, unmelts or uncurdles.
3. Each complaint points to the instruction of mine that caused the trouble.
4. The same mistake angers the chef more each time, and only a new sauce calms him.
5. If he can't follow an instruction, he says so, and nothing in the kitchen changes.
6. The recipe at the end tells what really happened, with every step and every ingredient.
