// Reads what the wording asks him to do with a liquid.
part of clauses

fn Clause.pouring(self, order: Order) -> Pouring {
  if not order.things.any(is_liquid) or order.verb is not :add | :lift | :turn | :drain | :bin {
    return :plain
  }

  has_target = order.target is not none
  is_for_bin = (order.target else order.things.last())?.noun == :bin
  if is_for_bin and order.verb != :drain { return :away }
  if order.verb == :bin and not has_target and not order.is_adding { return :away }
  if not order.things.all(each => is_liquid(each) or each.noun == :bin) { return :plain }

  // "Tip it out into a pan" only moves it.
  is_out = @cues.has(:out) and (not has_target or @cues.has(:inside))
  moving: Pouring = if has_target and order.things.size == 1 { :across } else { :plain }
  match @verb_word {
    "remove" | "reserve" => :aside
    "set" | "put" if @cues.has(:aside) => :aside
    "transfer" | "move" | "put" | "place" | "take" | "lift" => moving
    "drain" | "strain" if has_target or order.heat is none => :away
    _ if order.appliance is some(:oven | :fridge) => moving
    "bin" | "discard" | "scrap" => :away
    "pour" | "tip" | "spoon" | "throw" | "chuck" | "dump" | "empty" => {
      // "Pour in the cream off the heat" pours nothing off.
      offs = @cues.count(cue => cue == :off)
      if offs > (if order.heat == :off { 1 } else { 0 }) or @cues.has(:away) { return :away }
      if not is_out { return moving }
      if order.things.any(each => each.article == :the) { :away } else { :out }
    }
    else => :plain
  }
}
