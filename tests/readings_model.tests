// A slow, plain model of what a fragment's readings are, which calls nothing of the parser's.
//
// It builds the trees of whole documents from the bottom up, and writes each as the fragment sees
// it. There may be no end of them, so it keeps two for each stretch of text, and any that a test is
// after.

import midparse { Rule, Symbol }

// Text is a path through the points from 0 to `last`, and the fragment lies between `from` and
// `to`.
type World { rules: [Rule], last: Int, from: Int, to: Int, wanted: Str, trees: Trees = Map() }
type Trees = Map<(Symbol, Int, Int), List<Text>>

// Returns whether the fragment has more than one reading, over all documents.
pub fn has_several(rules: [Rule], start: Str, tokens: [Str]) -> Bool {
  last = tokens.size + 2
  var world = World { rules, last, from: 1, to: last - 1, wanted: "" }
  for at, token in tokens { world.add_token(token, at + 1, at + 2) }

  // The first point stands for anywhere before the fragment, and the last for anywhere after it.
  for rule in rules {
    for symbol in rule.body {
      :token(name) = symbol else continue
      for (a, b) in [(0, 0), (0, 1), (last - 1, last), (last, last)] { world.add_token(name, a, b) }
    }
  }

  world.grow()
  var found = Set<Text>()
  for a in [0, 1] {
    for b in [last - 1, last] { found.extend(world.trees_of(:construct(start), a, b)) }
  }

  found.size > 1
}

// Returns whether some parse of this one document gives that reading of its tokens in from..to.
pub fn is_reading(
  rules: [Rule],
  start: Str,
  document: [Str],
  from: Int,
  to: Int,
  wanted: Str,
) -> Bool {
  var world = World { rules, last: document.size, from, to, wanted }
  for at, token in document { world.add_token(token, at, at + 1) }
  world.grow()
  world.trees_of(:construct(start), 0, document.size).has(wanted)
}

fn World.add_token(edit self, name: Str, a: Int, b: Int) {
  @trees[(:token(name), a, b)] = ["{name}@{a - @from}"]
}

fn World.trees_of(self, symbol: Symbol, a: Int, b: Int) -> List<Text> {
  @trees.get((symbol, a, b)) else []
}

fn World.grow(edit self) {
  var is_changed = true
  while replace(edit is_changed, false) {
    for number in 0..@rules.size {
      for a in 0..=@last {
        for (b, tree) in @apply(number, a) {
          edit kept = @trees.get_or_insert((:construct(@rules[number].name), a, b), [])
          if not kept.has(tree) and (kept.size < 2 or @wanted.contains(tree)) {
            kept.push(tree)
            is_changed = true
          }
        }
      }
    }
  }
}

// A tree for one of a rule's symbols.
data Placed { symbol: Symbol, a: Int, b: Int, tree: Text }

// Returns each tree that a rule makes from point a, with the point where it ends.
fn World.apply(self, number: Int, a: Int) -> List<(Int, Text)> {
  var rows: List<(Int, List<Placed>)> = [(a, [])]
  for symbol in @rules[number].body {
    for (at, row) in replace(edit rows, []) {
      for b in at..=@last {
        for tree in @trees_of(symbol, at, b) {
          rows.push((b, row + [Placed { symbol, a: at, b, tree }]))
        }
      }
    }
  }

  rows.map(((b, row)) => (b, @write(number, a, b, row)))
}

fn World.write(self, number: Int, a: Int, b: Int, row: [Placed]) -> Text {
  if (a < @from and b <= @from) or (a >= @to and b > @to) { return "outside" }

  // Only the smallest construct that holds the fragment is part of a reading.
  for child in row {
    if child.symbol is :construct(_) and child.a <= @from and child.b >= @to { return child.tree }
  }

  words = row.map(child => {
    is_cut_off = (a < @from and child.b <= @from) or (b > @to and child.a >= @to)
    if is_cut_off { "{child.symbol}" } else { child.tree }
  })

  span = (max(a, @from) - @from, min(b, @to) - @from)
  notation(@rules[number].name, number, span, (a < @from, b > @to), words)
}

// The tests write the parser's nodes this way too.
pub fn notation(name: Str, rule: Int, span: (Int, Int), open: (Bool, Bool), words: [Text]) -> Text {
  "{name}#{rule}{span}{open}[{words.join(" ")}]"
}
