// Reads how long a job lasts.
part of orders

// Reads one goal after an "until", and returns how many words that took.
fn Clause.read_goal(edit self, rest: [Text]) -> Size? {
  if @preposition != :until { return none }

  // "Cooked through" leads to no place, unlike "melted through the pasta".
  if rest[0] == "through" and not has_object(rest) {
    @preposition_words = "through"
    return 1
  }

  (found, size) = try goals.find(rest)
  if found is some(goal) {
    if @is_goal_adjective { _ = @order.goals.pop() }
    @order.goals.push(goal)
    @is_goal_adjective = noun_ahead(rest[size..]) is some(noun) and not is_pronoun(noun)
  }

  @fix_heat()
  size
}

// `next` follows a comma or an "and", and `ahead` is the same without a word such as "lightly".
// Some goals are also verbs, as in "until cooked through and set aside".
fn Clause.is_at_goal(self, next: [Text], ahead: [Text]) -> Bool {
  if @preposition != :until { return false }
  if @preposition_words != "through" and goals.find(next) is not none { return true }

  (_, size) = goals.find(ahead) else return false
  is_alone =
    ahead.get(size) is not some(word) or words.is_stop(word) or word is "," | "and" | "then"
  is_alone and ahead[0] != "cool"
}
