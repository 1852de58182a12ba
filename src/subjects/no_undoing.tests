// What has happened to food stays happened, and what's in the bin stays there.
import ../doing/ledger { Change }
import ../food
import ../helpers/conversations { Lines, Opening, converse }
import ../helpers/meals { after }
import ../pantry { Ingredient }
import ../reading/vocabulary { Verb }
import ../session { Session }

fn weights_changed(session: Session) -> Map<(Ingredient, Change), Int> {
  var weights = Map<(Ingredient, Change), Int>()
  for portion in session.kitchen.ledger.portions {
    for change, _ in portion.marks {
      weights.get_or_insert((portion.measured_as(), change), 0) += portion.amount
    }
  }

  weights
}

test "there's never less burnt, melted or binned food than before" (
  opening: Opening,
  lines: Lines,
) {
  converse(opening, lines, (before, after, _) => {
    now = weights_changed(after)
    for key, weight in weights_changed(before) {
      expect now.get(key) is some(later) and later >= weight
    }

    binned = food.totals(after.kitchen.ledger.at(:bin))
    for ingredient, weight in food.totals(before.kitchen.ledger.at(:bin)) {
      expect binned.get(ingredient) is some(later) and later >= weight
    }
  })
}

test "no wording gets food back out of the bin" {
  var session = after("mix an onion and oil / bin half of it / bin the rest")
  binned = session.kitchen.ledger.at(:bin)
  verb = each(Verb.all).phrases.cut(',').0
  for thing in ["it", "the rest", "the onion", "the oil", "everything", "the bin"] {
    for ending in ["", "from the bin", "out of the bin into a bowl"] {
      var later = copy session
      _ = later.hear("{verb} {thing} {ending}")
      expect food.totals(later.kitchen.ledger.at(:bin).filter(each => each.measured_by == 1))
        == food.totals(binned)
    }
  }
}
