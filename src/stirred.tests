// "Stirring" and "whisking", said in passing.
import ./meals { after, blame, check_refused, verdict }
import ./session { Session }

test "flour and milk that are added while stirring make béchamel" {
  session = after(
    "melt 30 g butter in a pot / stirring constantly, add 30 g flour"
      + " / add 400 ml milk while whisking / simmer until thick"
  )
  expect session.entries[1..3].map(entry => entry.deed)
    == ["stir 30 g flour into the pot", "whisk 400 ml milk into the pot"]
  for words in ["[5]", ": BÉCHAMEL.", "(5 of 5)", "After 0 complaints"] {
    expect verdict(session).contains(words)
  }
}

test "oil that's poured in while whisking makes mayonnaise, but he can't chop while stirring" {
  check_refused(Session.new(), "chop an onion, stirring")

  session = after("put 2 egg yolks in a bowl / slowly pour in 200 ml oil, whisking constantly")
  for words in ["[3]", ": MAYONNAISE.", "(5 of 5)", "After 0 complaints"] {
    expect verdict(session).contains(words)
  }
}
