// What a spoon, a whisk or a pair of hands does to the contents of a vessel.
part of kitchen

pub type Stroke = stir | whisk | knead | mash

pub fn Kitchen.mix(edit self, place: Place, stroke: Stroke, spared: Set<Id> = Set()) {
  // The food in `spared` isn't mashed, smashed, mixed in or changed in any other way.
  claim every id in 0..(old self).ledger.portions.size {
    if spared.has(id) {
      identical(@ledger.portions[id], (old self).ledger.portions[id])
    }
  }

  ids = @ledger.ids_at(place).filter(id => not spared.has(id))
  earlier_events = @events.size
  @break_eggs(ids, stroke)
  if stroke == :mash { @mash(ids, is_apart: not spared.is_empty()) }
  if food.totals(@ledger.get(ids)).size > 1 { @mark_where(ids, :mixed, _ => true) }
  prove ledger.only_advances((old self).ledger.portions, @ledger.portions)

  @change_texture(
    ids,
    stroke,
    @station(place).is_heated(),
    has_new_food: @events.size > earlier_events,
  )
  @thin_batter(ids, stroke)
  prove ledger.only_advances((old self).ledger.portions, @ledger.portions)
  if stroke == :knead {
    @mark_where(ids, :kneaded, portion => portion.has(:bound) and is_raw_flour(portion))
  }
}

spec fn changes_only(ids: [Id], before: [Portion], after: [Portion]) -> Bool {
  after.size == before.size
    and every id in 0..before.size { ids.has(id) or identical(after[id], before[id]) }
}

// Crushed garlic is a flavour, and never a mash of its own.
fn Kitchen.mash(edit self, ids: [Id], is_apart: Bool) {
  claim ledger.only_advances((old self).ledger.portions, @ledger.portions)
  claim changes_only(ids, (old self).ledger.portions, @ledger.portions)

  if is_apart {
    @mark_where(
      ids,
      :mashed_apart,
      portion => food.is_piece(portion) and portion.ingredient != :garlic,
    )
  }

  @mark_where(ids, :mashed, is_loose)
}

// Only a whisk breaks up a dough, so that dumplings can be stirred.
fn Kitchen.thin_batter(edit self, ids: [Id], stroke: Stroke) {
  claim ledger.only_advances((old self).ledger.portions, @ledger.portions)
  claim changes_only(ids, (old self).ledger.portions, @ledger.portions)

  contents = @ledger.get(ids)
  if not contents.any(can_drain) { return }

  if stroke == :whisk or dishes.form_of(contents.filter(is_raw_body)) == :batter {
    @mark_where(ids, :thinned, is_raw_body)
  }
}

fn is_raw_body(portion: Portion) -> Bool { portion.has(:bound) and not portion.has(:cooked) }

fn Kitchen.change_texture(
  edit self,
  ids: [Id],
  stroke: Stroke,
  is_cooking: Bool,
  has_new_food: Bool,
) {
  claim ledger.only_advances((old self).ledger.portions, @ledger.portions)
  claim changes_only(ids, (old self).ledger.portions, @ledger.portions)

  contents = @ledger.get(ids)
  if stroke == :whisk and can_emulsify(contents) {
    @mark_where(ids, :emulsified, portion => not is_loose(portion))
  } else if stroke == :whisk and can_whip(contents) and not is_cooking {
    @whip(ids, has_new_food)
  } else if is_cooking {
    is_dry = runny_weight(contents) < weight_of(contents, :egg)
    if is_dry and not has_group(contents, :flour) and not has_change(contents, :emulsified) {
      @mark_where(ids, :scrambled, is_raw_egg)
    }
  } else if makes_dough(contents) or makes_beaten_eggs(contents) {
    @mark_where(ids, :bound, _ => true)
  }
}

pub fn Kitchen.flip(edit self, ids: [Id]) {
  @mark_where(ids, :flipped, portion => {
    is_loose(portion) or portion.has(:bound) or portion.ingredient.group == :egg
  })
}

pub fn Kitchen.peel(edit self, ids: [Id]) {
  @crack(ids)
  @mark_where(
    ids,
    :peeled,
    portion => is_loose(portion) and portion.ingredient.group is :vegetable | :fruit,
  )
}

pub fn Kitchen.shape(edit self, ids: [Id]) {
  @mark_where(ids, :shaped, portion => portion.has(:bound) and is_raw_flour(portion))
}

fn Kitchen.break_eggs(edit self, ids: [Id], stroke: Stroke) {
  claim ledger.only_advances((old self).ledger.portions, @ledger.portions)
  claim changes_only(ids, (old self).ledger.portions, @ledger.portions)

  contents = @ledger.get(ids)
  is_afloat =
    stroke == :stir and has_ingredient(contents, :water) and not has_group(contents, :flour)
  if not is_afloat {
    for id in ids {
      invariant ledger.only_advances((old self).ledger.portions, @ledger.portions)

      if is_in_shell(@ledger.portions[id]) { @smash(id) }
    }
  }

  @mark_where(ids, :beaten, is_raw_egg)
}

// Cream that's whipped again, with nothing new to mix in, turns grainy.
fn Kitchen.whip(edit self, ids: [Id], has_new_food: Bool) {
  if not has_new_food {
    @mark_where(ids, :curdled, portion => portion.ingredient == :cream and portion.has(:whipped))
  }

  @mark_where(ids, :whipped, holds_air)
}

fn Kitchen.mark_where(edit self, ids: [Id], change: Change, test: fn(Portion) -> Bool) {
  claim ledger.only_advances((old self).ledger.portions, @ledger.portions)
  claim changes_only(ids, (old self).ledger.portions, @ledger.portions)

  for id in ids {
    invariant changes_only(ids, (old self).ledger.portions, @ledger.portions)

    if test(@ledger.portions[id]) { @mark(id, change, @step) }
  }
}

fn is_raw_egg(portion: Portion) -> Bool {
  portion.ingredient.group == :egg and not is_in_shell(portion) and not portion.has(:cooked)
}

fn is_raw_flour(portion: Portion) -> Bool {
  portion.ingredient.group == :flour and not portion.has(:cooked)
}

fn holds_air(portion: Portion) -> Bool {
  portion.ingredient is :cream | :white and not portion.has(:cooked) and not portion.has(:dried)
}

fn runny_weight(contents: [Portion]) -> Int { weight_where(contents, is_runny) }

fn liquid_weight(contents: [Portion]) -> Int {
  weight_where(contents, portion => portion.ingredient.group.is_liquid and not portion.has(:dried))
}

fn can_emulsify(contents: [Portion]) -> Bool {
  fat = weight_where(contents, portion => {
    portion.ingredient == :oil or (portion.ingredient == :butter and portion.has(:melted))
  })

  eggs = weight_where(contents, is_raw_egg)
  fat * 3 >= weight(contents)
    and (has_group(contents, :acid) or 0 < eggs < fat)
    and not has_group(contents, :flour)
    and weight_of(contents, :sugar) * 4 < fat
}

fn can_whip(contents: [Portion]) -> Bool {
  weight_where(contents, holds_air) * 4 >= weight(contents)
    and not contents.any(portion => portion.ingredient is :egg | :yolk | :milk | :flour)
}

// There has to be enough flour to hold the liquid, and enough moisture to hold the flour.
fn makes_dough(contents: [Portion]) -> Bool {
  flour = weight_where(contents, is_raw_flour)
  liquid = liquid_weight(contents)
  moisture = liquid + weight_of(contents, :egg) + weight_of(contents, :fat)
  flour * 12 >= weight(contents) and flour * 4 >= liquid and moisture * 4 >= flour
}

fn makes_beaten_eggs(contents: [Portion]) -> Bool {
  eggs = weight_where(contents, is_raw_egg)
  eggs * 3 >= weight(contents)
    and eggs >= liquid_weight(contents)
    and not has_change(contents, :emulsified)
    and not has_change(contents, :whipped)
}
