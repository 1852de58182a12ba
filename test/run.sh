#!/bin/sh
# Dictates the README's example to the built program, $PROGRAM.
set -eu

expect_text() {
  grep -qF -- "$1" out || { echo "expected '$1', but got: $(cat out)"; exit 1; }
}

"$PROGRAM" > out <<'END'
heat butter over high heat
chop an onion
fry it for 20 minutes
bin it
melt butter in a pot, then stir in 30 g flour
whisk in 400 ml milk and simmer until thick
serve
END
expect_text 'I blame instruction 3'
expect_text 'That is béchamel.'
expect_text '=== Béchamel, as it really happened ==='
expect_text '- In the bin: 30 g butter (melted, burnt); 1 onion (chopped, burnt).'

# Input that isn't text, and has no final line break, is refused like any unknown word.
printf 'add \377\376' | "$PROGRAM" > out
expect_text "I don't know what you mean"

"$PROGRAM" --help > out
expect_text usage
