fn number(text: Str) -> (Number, Size)? { read_number(split(text)) }

expect split("Add 200g flour, then STIR.") == ["add", "200", "g", "flour", ",", "then", "stir", "."]
expect split("1,000ml at 180°C") == ["1000", "ml", "at", "180", "c"]
expect split("don't sauté\u{1b}1½") == ["dont", "saute", "1", "1/2"]
expect bracket_starts("(a) 200g(b, (c").keys() == [0, 3, 5] and bracket_starts("a").is_empty()

expect number("1.5 cups") == (one * 3 / 2, 1) and number(".25") == (one / 4, 1)
expect number("1 1/2 cups") == (one * 3 / 2, 2)
expect number("two and a half cups") == (one * 5 / 2, 4)
expect number("half a dozen eggs") == (6 * one, 3)
expect number("two hundred and twenty-five grams") == (225 * one, 5)
expect number("flour") is none and number("") is none

test "a number that makes no sense is refused" {
  text = each("1/0", "-5", "2-3", "1.2.3", "99999999999999999999999", "1000000 dozen", "1 a/b")
  expect number(text) fails BadNumber {}
}

test "any text can be read without a panic" (text: Text) {
  _ = number(text) catch _ { none }
}
