// Parses long and deep fragments in a built program. Quadratic time would take hours on any of the
// long ones, and recursion would overflow the stack.

import midparse { Grammar }
import ./helpers/failures { WrongAnswer }
import ./helpers/samples { lists }

// `around` is how many tokens the example should have before and after the fragment.
fn check(title: Str, grammar: Grammar, text: Str, around: (Int, Int), has_others: Bool) {
  tokens = text.words().list()
  began = Clock.monotonic()
  :accepted(reading) = grammar.parse(tokens) else fail WrongAnswer { title }
  Console.print("{title}: {tokens.size} tokens in {Clock.monotonic() - began}")

  is_right = (reading.prefix.size, reading.suffix.size) == around
    and reading.has_others == has_others
    and reading.open_left().all(id => reading.nodes[id].start == 0)
    and reading.open_right().all(id => reading.nodes[id].end == tokens.size)
    and reading.complete_subtrees().all(id => reading.nodes[id].is_complete())
    and "{reading}".count("\"") == 2 * tokens.size
  if not is_right { fail WrongAnswer { title } }
}

fn main() {
  n = 200_000
  grammar = Grammar.from_text(lists)
  check("right recursion", grammar, ", n ".repeat(n) + ",", (2, 2), false)
  check("left recursion", grammar, "; n ".repeat(n) + ";", (2, 2), false)
  check("indirect recursion", grammar, "< " + "n ".repeat(n) + ">", (0, 0), false)
  check("only openings", grammar, "[ ".repeat(n), (0, n + 1), true)
  check("only closings", grammar, "] ".repeat(n), (n + 1, 0), true)
  check("ambiguous", Grammar.from_text(`e = e "+" e | "n"`), "+ n ".repeat(300) + "+", (1, 1), true)

  chain = List.filled_by(n, k => "s{k} = \"(\" s{k + 1} \")\"").join("\n") + "\ns{n} = 'x'"
  check("many rules", Grammar.from_text(chain), "( x )", (n - 1, n - 1), false)

  words = "s = s word | word\nword = " + List.filled_by(20_000, k => "'w{k}'").join(" | ")
  check("many words", Grammar.from_text(words), "w7 w19999 ".repeat(2_000), (0, 0), true)

  :rejected(rejection) = grammar.parse(("n , ".repeat(n) + "n )").words().list())
    else fail WrongAnswer { title: "late mistake" }

  if rejection.at != 2 * n + 1 { fail WrongAnswer { title: "late mistake" } }
}
