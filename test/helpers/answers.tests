// Asks the package about a fragment that's written with spaces between its tokens, under a grammar
// that's written as text.

import midparse {
  Graded, GradedOutcome, GradedRejection, Grammar, Outcome, Placement, Reading, Rejection,
}
import ./samples { anywhere }

pub fn parse(grammar: Str, fragment: Str, placement: Placement = anywhere) -> Outcome {
  Grammar.from_text(grammar).parse(fragment.words().list(), placement)
}

pub fn read(grammar: Str, fragment: Str, placement: Placement = anywhere) -> Reading {
  :accepted(found) = parse(grammar, fragment, placement) else panic("the fragment was rejected")
  found
}

pub fn rejected(grammar: Str, fragment: Str, placement: Placement = anywhere) -> Rejection {
  :rejected(found) = parse(grammar, fragment, placement) else panic("the fragment was accepted")
  found
}

fn parse_graded(grammar: Str, fragment: Str, placement: Placement) -> GradedOutcome {
  Grammar.from_text(grammar).parse_graded(fragment.words().list(), placement)
}

pub fn graded(grammar: Str, fragment: Str, placement: Placement = anywhere) -> Graded {
  :accepted(found) =
    parse_graded(grammar, fragment, placement) else panic("the fragment was rejected")
  found
}

pub fn graded_rejection(
  grammar: Str,
  fragment: Str,
  placement: Placement = anywhere,
) -> GradedRejection {
  :rejected(found) =
    parse_graded(grammar, fragment, placement) else panic("the fragment was accepted")
  found
}

// Returns the example's prefix and its suffix.
pub fn around(reading: Reading) -> (Text, Text) {
  (reading.prefix.join(" "), reading.suffix.join(" "))
}

pub fn count_around(reading: Reading) -> Int { reading.prefix.size + reading.suffix.size }

pub fn outline(grammar: Str, fragment: Str) -> Text { "{read(grammar, fragment)}" }

pub fn graded_outline(grammar: Str, fragment: Str) -> Text { "{graded(grammar, fragment)}" }
