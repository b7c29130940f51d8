import random
import /test/helpers/internals { tables_from, tables_of }
import /test/helpers/samples { anywhere, at_end, at_start, whole }
import ./stretch { Ban }

// Writes each stretch that's in every reading, with the number of its rule if that is too.
fn unavoidable(grammar: Str, fragment: Str) -> Text {
  tables = tables_from(grammar)
  var lines = List<Text>()
  for stretch, rule in find_unavoidable(tables, fragment.words().list(), anywhere) {
    name = tables.grammar.construct_names[stretch.construct]
    number = if rule is some(known) { "#{known}" } else { "" }
    lines.push("{name}{number} {stretch.origin}..{stretch.end}")
  }

  lines.sorted().join(", ")
}

test unavoidable {
  `s = "a" "b"`, ""                              => ""
  `s = "a" "b"`, "a b"                           => "s#0 1..3"
  `s = "a" "b" "c"`, "b"                         => "s#0 0..3"
  `s = "a" "b" | "c" "b"`, "b"                   => "s 0..2"
  "s = 'a' e\ne = | 'b'", "a"                    => ""
  `s = "a" "b" "a" "c" "a" "d"`, "a"             => ""
  `s = "x" "a" "b" "a" "c"`, "a"                 => "s#0 0..3"
  "s = '(' t ')'\nt = u | 'x'\nu = t", "( x )"   => "s#0 1..4, t#2 2..3"
  "s = '(' t ')'\nt = u | 'x'\nu = 'x'", "( x )" => "s#0 1..4, t 2..3"
}

test "the constructs that a chain leaves out are found" {
  expect unavoidable("s = '[' l ']'\nl = 'x' | 'x' m\nm = l", "[ x x x ]")
    == "l#1 4..5, l#2 2..5, l#2 3..5, m#3 3..5, m#3 4..5, s#0 1..6"
}

test "a chain that ends at several positions is certain only below where they part" {
  expect unavoidable(
    "s = '[' l r\nl = u | 'x' l\nu = v\nv = 'y' | 'y' 'z'\nr = 'z' ']' | ']'",
    "[ x x y z ]",
  ) == "s#0 1..7"
}

// This is how a rival is found, and it has no use for spines.
fn can_avoid(tables: Tables, tokens: [Str], placement: Placement, ban: Ban) -> Bool {
  not chart.fill_padded(tables, tokens, placement, ban).roots.is_empty()
}

test "banning what's said to be in every reading leaves none" (seed: u64) {
  set_time_limit(120s)
  var rng = random.new(seed)
  for _ in 0..20 {
    rules = samples.random_lists(edit rng)
    tables = tables_of(rules)
    tokens = samples.random_fragment(edit rng, rules, :large)
    for placement in [anywhere, at_start, at_end, whole] {
      if chart.fill(tables, tokens, placement) is :rejected(_) { continue }
      for stretch, rule in find_unavoidable(tables, tokens, placement) {
        expect not can_avoid(tables, tokens, placement, Ban { stretch, rule })
      }
    }
  }
}

test "a chain that a later position has taken is still found, where it has only one origin" {
  expect unavoidable("s = '[' h ']'\nh = d\nd = c\nc = h 'x' | 'y'", "[ y x ]")
    == "c#3 2..4, c#4 2..3, d#2 2..3, d#2 2..4, h#1 2..3, h#1 2..4, s#0 1..5"
}
