import cli
import ./pantry { Ingredient }

// Dictate a recipe, a line at a time, to a short-tempered chef.
data Options {}

Options is cli.Cli

fn main() -> u8 {
  _ = cli.read<Options>("chef") catch e { return cli.report(e) }
  for ingredient in Ingredient.all { Console.print(ingredient.measure(ingredient.usual())) }

  0
}
