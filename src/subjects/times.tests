// Ranges of times, times in several parts, and two times in one instruction.
import ../helpers/meals { Verdict, after, check_refused, verdict }
import ../helpers/readings { sense }
import ../prose
import ../reading/clauses
import ../session { Session }

test "potatoes that bake for 45 minutes to 1 hour don't burn" {
  session = after("bake 2 potatoes with salt for 45 minutes to 1 hour")
  expect session.entries[0].deed.ends_with(" for 1 hour")
  expect verdict(session) is Verdict { stars: 4, complaints: 0, .. }
}

test "stock simmers for one time" {
  (time, minutes) = each(
    ("30 seconds to 1 minute", 1),
    ("5 minutes to 10 minutes", 10),
    ("1 hour and 15 minutes", 75),
    ("1 hour to 1 hour 15 minutes", 75),
  )
  expect after("simmer 2 litres stock for {time}").kitchen.seconds == minutes * 60
}

test "he refuses a time that's said twice" {
  line = each(
    "fry 2 steaks for 6 minutes (3 minutes per side)",
    "simmer 2 litres stock for 1 hour (60 minutes)",
    "chill 200 ml cream overnight (8 hours)",
  )
  check_refused(Session.new(), line)
}

// It's none if he refuses.
fn seconds_read(time: Str) -> Int? {
  all = clauses.parse("simmer it for {time}") catch _ { return none }
  try all[0].seconds
}

type Length = Int where 0 <= it <= 7 * 24 * 3600

test "he reads any time as he writes it, and takes the second of a range" (
  first: Length,
  second: Length,
) {
  (start, end) = (prose.duration(first), prose.duration(second))
  expect seconds_read(end) == second
  for link in ["to", "to about", "up to"] { expect seconds_read("{start} {link} {end}") == second }

  for line in [
    "# (%)", "# (% per side)", "#, % on each side", "# for %", "# on low and %", "#, stirring %",
  ] {
    time = line.replace("#", start).replace("%", end)
    expect (time, seconds_read(time)) == (time, none)
  }
}

test "two parts are one time only as whole hours, minutes and seconds, in order and under 60" {
  units = [("days", 86_400), ("hours", 3600), ("minutes", 60), ("seconds", 1)]
  (first_unit, first_size) = each(units)
  (second_unit, second_size) = each(units)
  for first in ["1", "6", "90", "1.5"] {
    for second in ["0", "1", "59", "60", "1/2"] {
      var expected: Int? = none
      if first.to_int() is some(larger)
          and second.to_int() is some(smaller)
          and smaller < 60
          and second_size < first_size <= 3600 {
        expected = larger * first_size + smaller * second_size
      }

      for link in [" ", " and ", ", ", ", and about "] {
        time = "{first} {first_unit}{link}{second} {second_unit}"
        expect (time, seconds_read(time)) == (time, expected)
      }
    }
  }
}

test "a time needs no digits to count as one" {
  (time, seconds) = each(("overnight", 28_800), ("half an hour", 1800), ("another hour", 3600))
  expect seconds_read("5 minutes to {time}") == seconds
    and seconds_read("{time} to 9 hours") == 32_400
  expect seconds_read("8 hours, {time}") is none and seconds_read("{time}, 8 hours") is none
}

expect seconds_read("1 hour 10 to 15 minutes") == 4500
expect seconds_read("1 minute 30 seconds per side") == 90
expect seconds_read("6 minutes, 2 to 3 minutes per side") is none
expect seconds_read("overnight and 5 minutes") is none
expect seconds_read("1 minute to 2 minutes to 3 minutes") is none

test "20 to about 25 minutes is 25 minutes" {
  expect after("simmer 500 ml stock for 20 to about 25 minutes").kitchen.seconds == 25 * 60
}

test "a range of times is its second, however either end is hedged" {
  hedges = ["", "about", "roughly", "just about", "um"]
  range = "for {each(hedges)} 2 to {each(hedges)}"
  for time in ["3 minutes", "two and a half hours", "90 seconds"] {
    for line in ["simmer it *", "bake it at 200 *", "fry it * on high", "wait *"] {
      expected = sense(line.replace("*", "for {time}")) else panic("he refused")
      expect sense(line.replace("*", "{range} {time}")) == expected
    }
  }
}
