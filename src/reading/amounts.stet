// Reads what a number counts.
part of clauses

// Reads what a number counts, and returns how many words of `rest` that took.
fn Clause.read_quantity(
  edit self,
  number: Number,
  previous: Role,
  spoken: [Text],
  rest: [Text],
) -> Size {
  if time_unit(rest) is some((seconds, size)) {
    @read_time(number, seconds, rest[size..])
    if spoken.is_empty() { @thing.number = none }  // It was the time's, as in "2 more hours".
    @fix_heat()
    @drop_description()
    return size
  }

  if @read_degrees(number, rest) is some(size) { return size }

  found = units.find(rest)
  if not spoken.is_empty() {
    if not @can_take_amount(previous, found?.0) { fail two_amounts() }
    @thing.unit = none
  }

  @thing.number = number
  @previous = :amount
  (unit, size) = found else return 0
  @read_unit(unit)
  size
}

fn two_amounts() -> Refusal { refusal("One amount at a time. How much of what?") }

// A second amount can only say how big one thing is, as in "a 2 kg chicken" or "1 cup (250 ml)".
fn Clause.can_take_amount(self, previous: Role, unit: Unit?) -> Bool {
  count = @thing.number else return true
  if count != one or previous is :comma | :conjunction { return false }

  earlier = @thing.unit else return previous != :lead_in
  unit is some(later) and exactness(later) > exactness(earlier)
}

fn Clause.read_unit(edit self, unit: Unit) {
  if unit == :can { @nouns.is_canned = true }
  match @thing.unit {
    none => @thing.unit = unit
    // The bar of "a 200 g bar" is only its shape.
    some(earlier) if exactness(earlier) > 0 and exactness(unit) == 0 => {}
    some(_) => fail two_amounts()
  }
}

// "2 salmon fillets" are 2 fillets of salmon, and "300 g salmon fillets" are 300 g.
fn Clause.read_pieces(edit self, previous: Role, rest: [Text]) -> Bool {
  (unit, _) = units.find(rest) else return false
  is_piece = unit is :piece | :slice or rest[0] is "rasher" | "rashers"
  if not is_piece or previous == :comma or not @is_after_food(previous, rest) { return false }

  @amend_last_food(food => { food.unit = food.unit else unit })
  true
}

fn Clause.refuse_stray_amount(self) {
  is_in_half = @verb == :chop and @thing.number == one / 2
  if @thing.number is not none and not is_in_half { fail refusal("That much of what?") }
}
