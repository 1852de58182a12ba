// Reads how long a job lasts.
part of clauses

// What the words after a time make of the next one.
type Link =
  | apart
  | range              // As in "45 minutes to 1 hour".
  | joined(unit: Int)  // As in "1 hour and 15 minutes", where the unit is an hour's seconds.

// What he has made of a clause's times and goals so far.
type Timing {
  link: Link = :apart,
  has_range: Bool = false,
  has_comma: Bool = false,  // One came between the parts of a time.
  has_two_times: Bool = false,
  has_two_sides: Bool = false,  // As in "3 minutes per side".
  // The latest goal may be the "brown" of "until the brown sugar melts".
  is_goal_adjective: Bool = false,
}

// Returns the seconds in the unit that `rest` begins with, and how many words that took.
fn time_unit(rest: [Text]) -> (Int, Size)? {
  is_ordinal = rest.get(0) == "second" and terms.find(rest[1..]) is some((:noun(:ware(_)), _))
  if is_ordinal { none } else { times.find(rest) }
}

// Reads `number` of a unit that lasts `unit` seconds. `rest` is what follows them.
fn Clause.read_time(edit self, number: Number, unit: Int, rest: [Text]) {
  can_be_part = number % one == 0 and unit is 1 | 60 | 3600
  var total = (number * unit).ceil_div(one)
  if @order.seconds is some(earlier) {
    match @timing.link {
      :joined(larger) if can_be_part and unit < larger and number < 60 * one => total += earlier
      :range if not @timing.has_range => @timing.has_range = true
      else => @timing.has_two_times = true
    }
  }

  @order.seconds = Seconds.of(total) else fail refusal("I am not standing here for over a week.")
  @timing.link = match rest {
    ["to", ..] if leads_to_time(rest[1..]) => :range
    ["up" | ",", "to", ..] if leads_to_time(rest[2..]) => :range
    _ if can_be_part and leads_to_time(rest) => :joined(unit)
    else => :apart
  }

  if @timing.link is :joined(_) and rest.first() == "," { @timing.has_comma = true }
}

// Nothing comes before the next time but its number, and words such as "and about".
fn leads_to_time(rest: [Text]) -> Bool {
  var at = 0
  loop {
    match terms.find(rest[at..]) {
      some((:overnight, _)) => return true
      some((:filler | :article(_), size)) if rest[at] != "for" => at += size
      _ if rest.get(at) is some("," | "and") => at += 1
      _ if words.read_number(rest[at..]) is some((_, size)) => at += if rest.get(at + size)
          == "to" {
        size + 1
      } else {
        size
      }
      else => return time_unit(rest[at..]) is not none
    }
  }
}

// "1 minute, 30 seconds per side" says one time in two ways.
fn Clause.refuse_two_times(self) {
  if @timing.has_two_times or (@timing.has_comma and @timing.has_two_sides) {
    fail refusal("That is two times, and I have one clock. Give me just the one.")
  }
}

// Reads one goal after an "until", and returns how many words that took.
fn Clause.read_goal(edit self, rest: [Text]) -> Size? {
  if @preposition != :until { return none }

  // "Cooked through" leads to no place, unlike "melted through the pasta".
  if rest[0] == "through" and not has_object(rest) {
    @preposition_words = "through"
    return 1
  }

  (found, size) = try goals.find(rest)
  if found is some(goal) {
    if @timing.is_goal_adjective { _ = @order.goals.pop() }
    @order.goals.push(goal)
    @timing.is_goal_adjective = noun_ahead(rest[size..]) is some(noun) and not is_pronoun(noun)
  }

  @fix_heat()
  size
}

// `next` follows a comma or an "and", and `ahead` is the same without a word such as "lightly".
// Some goals are also verbs, as in "until cooked through and set aside".
fn Clause.is_at_goal(self, next: [Text], ahead: [Text]) -> Bool {
  if @preposition != :until { return false }
  if @preposition_words != "through" and goals.find(next) is not none { return true }

  (_, size) = goals.find(ahead) else return false
  is_alone =
    ahead.get(size) is not some(word) or words.is_stop(word) or word is "," | "and" | "then"
  is_alone and ahead[0] != "cool"
}

// Of "2 to 3 minutes", he takes the second. `rest` follows the "to".
fn Clause.drop_start_of_range(edit self, rest: [Text]) {
  if @thing.unit is none and starts_with_time(after_filler(rest)) { @thing.number = none }
}

fn starts_with_time(rest: [Text]) -> Bool {
  words.read_number(rest) is some((_, size)) and times.find(rest[size..]) is not none
}
