// Several goals after one "until".
import ./meals { after, verdict }

test "he roasts until it's both cooked and golden" {
  (line, time) = each(
    (
      "roast 4 chopped potatoes with oil and salt at 200 until tender and golden",
      "30 minutes 10 seconds",
    ),
    ("roast a chicken with salt at 220 until cooked through and golden", "59 minutes"),
  )
  session = after(line)
  expect session.entries[0].deed.ends_with(" for {time}")
  expect verdict(session).contains("(4 of 5)") and verdict(session).contains("After 0 complaints")
}

test "he fries an onion until it's both golden and soft" {
  entry = after("fry a chopped onion until golden and soft").entries[0]
  expect entry.deed.ends_with(" for 7 minutes 40 seconds")
  expect entry.story == ["The onion softens and browns."]
}
