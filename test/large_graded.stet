// Grades long and deep fragments in a built program, and finds rivals in them. Quadratic time would
// take hours on any of the long ones, and recursion would overflow the stack.

import midparse { Grade, Graded, Grammar, Placement }
import ./helpers/failures { TooSlow, WrongAnswer }
import ./helpers/samples { anywhere, at_end, at_start, left_json, right_list, whole }

fn check(title: Str, grammar: Str, text: Str, is_right: fn(Graded) -> Bool) {
  check_at(title, grammar, text, anywhere, is_right)
}

fn check_at(
  title: Str,
  grammar: Str,
  text: Str,
  placement: Placement,
  is_right: fn(Graded) -> Bool,
) {
  began = Clock.monotonic()
  :accepted(found) = Grammar.from_text(grammar).parse_graded(text.words().list(), placement)
    else fail WrongAnswer { title }

  if not is_right(found) or "{found}".count("?") != count(found, :guessed) {
    fail WrongAnswer { title }
  }

  took = Clock.monotonic() - began
  Console.print("{title}: {found.reading.tokens.size} tokens in {took}")
  if took >= 10s { fail TooSlow { title } }
}

fn count(found: Graded, grade: Grade) -> Int { found.grades.count(each => each == grade) }

fn subtrees(found: Graded) -> List<Text> {
  nodes = found.certain_subtrees().map(id => found.reading.nodes[id])
  nodes.map(node => "{node.name} {node.start}..{node.end}")
}

fn around_rival(found: Graded, id: Size) -> Int? {
  rival = try found.rival(id)
  rival.reading.prefix.size + rival.reading.suffix.size
}

fn main() {
  n = 100_000
  check("a long list", left_json, "[ number ] , ".repeat(50_000) + "[ number ]", found => {
    subtrees(found) == List.filled_by(50_001, k => "value {4 * k}..{4 * k + 3}")
      and found.grades[0] == :guessed
      and around_rival(found, 0) == 4
  })

  check("deep nesting", left_json, "number " + "] ".repeat(n), found => {
    arrays = List
      .filled_by(found.grades.size, id => id)
      .filter(id => found.reading.nodes[id].name == "array")
    subtrees(found) == ["value 0..1"]
      and arrays.size == n
      and arrays.all(id => found.grades[id] == :certain)
      and around_rival(found, found.grades.size - 2) == n + 2
  })

  check("an open list", right_list, "x , ".repeat(n) + "x", found => {
    count(found, :guessed) == found.grades.size
      and subtrees(found).is_empty()
      and around_rival(found, n / 2) == 4
  })

  check("a closed list", right_list, "x , ".repeat(n) + "x ]", found => {
    count(found, :certain) == found.grades.size and subtrees(found) == ["l 0..200001"]
  })

  // The right-recursive list can end at any token, so the readings have n^2 / 2 different nodes.
  two_lists = "t = '[' s ']'\ns = l | s 'x'\nl = 'x' | 'x' l"
  check("two lists", two_lists, "[ " + "x ".repeat(n) + "]", found => {
    count(found, :certain) == 1
      and count(found, :name_certain) == 1
      and around_rival(found, n / 2) == 0
  })

  dead_end = "s = l 'a' | m 'b'\nl = 'x' | 'x' l\nm = 'x' | 'x' m"
  check("a list in no reading", dead_end, "x ".repeat(n) + "a", found => {
    subtrees(found) == ["l 0..{n}"]
  })

  units = List.filled_by(n, k => "s{k} = s{k + 1}").join("\n")
  check("many rules", "t = '(' s0 ')'\n{units}\ns{n} = 'x'", "( x )", found => {
    subtrees(found) == ["t 0..3"]
  })

  check("ambiguous", `e = e "+" e | "n"`, "+ n ".repeat(300) + "+", found => {
    subtrees(found).size == 300 and around_rival(found, 1) == 2
  })

  check_placements(n)
}

fn check_placements(n: Size) {
  check_at("openings at the start", left_json, "[ ".repeat(n), at_start, found => {
    found.reading.prefix.is_empty() and found.reading.suffix == List.filled(n, Text("]"))
  })

  check_at("closings at the end", left_json, "number " + "] ".repeat(n), at_end, found => {
    found.reading.prefix == List.filled(n, Text("["))
      and found.reading.suffix.is_empty()
      and subtrees(found) == ["value 0..1"]
      and around_rival(found, found.grades.size - 2) == n + 2
  })

  bare_list = `l = "x" | "x" "," l`
  check_at("a list at the start", bare_list, "x , ".repeat(n) + "x", at_start, found => {
    count(found, :guessed) == found.grades.size and around_rival(found, n / 2) == 2
  })

  check_at("a whole list", bare_list, "x , ".repeat(n) + "x", whole, found => {
    subtrees(found) == ["l 0..{2 * n + 1}"]
  })

  // An e would take cubic time, but no document starts with one.
  ruled_out = "s = l | '(' e\nl = 'x' | l 'x'\ne = 'x' | e e"
  check_at("ambiguous elsewhere", ruled_out, "x ".repeat(n), at_start, found => {
    subtrees(found) == ["l 0..{n}"]
  })
}
