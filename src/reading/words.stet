// Splits a line into words, and reads phrases and numbers from them.

// Numbers are counted in these fractions of one, which keeps halves, thirds and thousandths exact.
pub const one = 3_600_000

pub type Number = Int where 0 <= it <= 1_000_000 * one

pub data BadNumber {}

// Lowers the case, and separates numbers from their units. A comma or a stop is a word.
pub fn split(line: Str) -> List<Text> {
  chars = line.lower_ascii().char_list()
  var spaced = ""
  for at, char in chars {
    follows_digit = at > 0 and chars[at - 1].is_digit()
    precedes_digit = chars.get(at + 1) is some(next) and next.is_digit()
    follows_letter = at > 0 and chars[at - 1] is 'a'..='z'
    match char {
      ',' if follows_digit and starts_with_thousands(chars[at + 1..]) => {}
      '.' | '-' if precedes_digit and not follows_letter => spaced.push_char(char)
      ',' => spaced.add(" , ")
      '.' | ';' | '!' => spaced.add(" . ")
      '?' => spaced.add(" ? ")
      '-' | '"' | '(' | ')' | ':' | '°' => spaced.add(" ")
      '\'' | '’' => {}
      '&' => spaced.add(" and ")
      '½' => spaced.add(" 1/2 ")
      '¼' => spaced.add(" 1/4 ")
      '¾' => spaced.add(" 3/4 ")
      'é' => spaced.add("e")
      'a'..='z' if follows_digit => spaced.add(" {char}")
      else => if char.is_space() or char.is_unsafe_to_print() {
        spaced.add(" ")
      } else {
        spaced.push_char(char)
      }
    }
  }

  spaced.words().map(word => "{word}")
}

// The positions in `split(line)` of the words that come straight after an opening bracket.
pub fn bracket_starts(line: Str) -> Set<Int> {
  (opening, some(_)) = line.cut_last('(') else return Set()
  var starts = Set<Int>(), count = 0
  for piece in opening.split('(') {
    count += split(piece).size
    starts.add(count)
  }

  starts
}

pub fn is_stop(word: Str) -> Bool { word is "." | "?" }

fn starts_with_thousands(chars: [Char]) -> Bool {
  (chars.first_items(4).find_where(char => not char.is_digit()) else min(chars.size, 4)) == 3
}

// Maps phrases of up to four words to their meanings.
pub data Lexicon<T: Copy> { meanings: Map<Text, T> = Map() }

// `phrases` are separated by commas.
pub fn Lexicon.define(edit self, phrases: Str, meaning: T) {
  from meaning

  for phrase in phrases.split(',') { @meanings[phrase.trim()] = meaning }
}

// Returns the meaning and the size of the longest phrase that `words` begins with.
pub fn Lexicon.find(self, words: [Text]) -> (T, Size)? {
  for size in reverse 1..=min(words.size, 4) {
    if @meanings.get(words[..size].join(" ")) is some(meaning) { return (meaning, size) }
  }

  none
}

const spelled_numbers = spell_numbers()

fn spell_numbers() -> Lexicon<Int> {
  var lexicon = Lexicon<Int> {}
  small = "zero one two three four five six seven eight nine ten eleven twelve thirteen fourteen"
    + " fifteen sixteen seventeen eighteen nineteen"
  names = small.words().list()
  for value, name in names { lexicon.define(name, value * one) }
  for at, tens in "twenty thirty forty fifty sixty seventy eighty ninety".words().list() {
    lexicon.define(tens, (at + 2) * 10 * one)
    for units in 1..=9 {
      lexicon.define("{tens} {names[units]}", ((at + 2) * 10 + units) * one)
    }
  }

  lexicon.define("a, an", one)
  lexicon.define("a couple, a couple of", 2 * one)
  lexicon.define("a few", 3 * one)
  lexicon.define("half, a half, one half, half a, half an, half of a, half of an", one / 2)
  lexicon.define("a third, one third, a third of a", one / 3)
  lexicon.define("two thirds, two thirds of a", one * 2 / 3)
  lexicon.define("a quarter, one quarter, a quarter of a, a quarter of an", one / 4)
  lexicon.define("three quarters, three quarters of a, three quarters of an", one * 3 / 4)
  lexicon
}

// Reads a number such as "1.5", "1 1/2", "two and a half" or "half a dozen" from the start of
// `words`, and returns it with the count of words that it took.
pub fn read_number(words: [Text]) -> (Number, Size)? {
  var (value, size) = try read_simple(words)
  if words.get(size) is some(word) and word is "dozen" | "hundred" {
    value *= if word == "dozen" { 12 } else { 100 }
    size += 1
  }

  // What follows "and" may be another amount, as in "at 200 and half the milk".
  rest = words[size..].first_items(3).join(" ")
  if rest == "and a half" {
    value += one / 2
    size += 3
  } else if words.get(size) is some(word) and word.has('/') {
    value += read_digits(word) else fail BadNumber {}
    size += 1
  } else if words[size - 1] == "hundred" {
    skipped = if words.get(size) == "and" { 1 } else { 0 }
    if read_simple(words[size + skipped..]) is some((more, more_size)) {
      value += more
      size += skipped + more_size
    }
  }

  (Number.of(value) else fail BadNumber {}, size)
}

fn read_simple(words: [Text]) -> (Int, Size)? {
  if read_digits(try words.first()) is some(value) { return (value, 1) }
  spelled_numbers.find(words)
}

// Returns none for a word that doesn't start like a number.
fn read_digits(word: Str) -> Number? {
  if not word.trim_chars(signs).first_bytes(1).bytes.any(byte => byte.is_digit()) { return none }

  value = match (word.cut('/'), word.cut('.')) {
    ((top, some(bottom)), _) => {
      divisor = whole(bottom)
      if divisor == 0 { fail BadNumber {} }
      whole(top) * one / divisor
    }
    (_, (units, some(decimals))) => {
      places = decimals.first_bytes(6)
      if not decimals.bytes.all(byte => byte.is_digit()) { fail BadNumber {} }
      whole("0{units}") * one + whole(places) * one / 10.pow(places.size)
    }
    else => whole(word) * one
  }

  Number.of(value) else fail BadNumber {}
}

const signs = ascii_set("-.")

fn whole(digits: Str) -> Int {
  value = digits.parse_digits(10) else fail BadNumber {}
  if value > 1_000_000 { fail BadNumber {} }
  Int(value)
}
