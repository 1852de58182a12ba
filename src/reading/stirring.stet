// Reads a "stirring" or "whisking" that's said in passing.
part of clauses

type StirringWords {
  is_recent: Bool = false,  // No comma or verb has come since the word.
  // The latest phrase like the "stirring it in" of "add flour, stirring it in".
  aside: List<Text> = [],
}

// Returns how many words of `rest` it took as well.
fn Clause.read_stirring(edit self, spoken: [Text], rest: [Text]) -> Size {
  @order.stirring = if spoken[0] == "whisking" { :whisk } else { @order.stirring else :stir }
  @stirring.is_recent = true
  size = if @may_add() { it_in_size(rest) } else { 0 }
  if size > 0 { @stirring.aside = spoken + rest[..size] }
  size
}

// As in "stirring constantly, add the flour".
fn adds_while_stirring(rest: [Text]) -> Bool {
  next = after_pause(rest)
  (:stirring, size) = terms.find(next) else return false
  after = next[size..]
  verb_at(after_pause(after[it_in_size(after)..]))?.0 == :add
}

// The size of the "it in" or "them through" that `rest` begins with, or 0 if there's none or it
// leads to a place.
fn it_in_size(rest: [Text]) -> Size {
  if terms.find(rest) is not some((:noun(:it | :them), 1)) { return 0 }

  next = after_filler(rest[1..])
  is_in = terms.find(next) == (:preposition(:into), 1) and next[0] != "into"
  if is_in and names_no_place(next[1..]) { rest.size - next.size + 1 } else { 0 }
}

// So far, the clause adds food, or has no verb.
fn Clause.may_add(self) -> Bool {
  @meaning(Order { ..@order, verb: @verb else :add }) is :add | :season
}

// Skips a comma, and any filler around it.
fn after_pause(rest: [Text]) -> [Text] {
  next = after_filler(rest)
  if next.first() == "," { after_filler(next[1..]) } else { next }
}

fn Clause.refuse_to_stop_stirring(self) {
  if @verb == :stop and @order.stirring is not none {
    fail refusal("I have stopped. I only stir when I'm told to.")
  }
}
