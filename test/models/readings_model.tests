// A slow, plain model of what a fragment's readings are, which calls nothing of the parser's.
//
// It builds the trees of whole documents from the bottom up, and writes each as the fragment sees
// it. There may be no end of them, so it keeps two for each stretch of text, and any that a test is
// after.

import midparse { Placement, Rule, Symbol }

// Text is a path through the points from 0 to `last`, and the fragment lies between `from` and
// `to`.
type World { rules: [Rule], last: Int, from: Int, to: Int, wanted: Str, trees: Trees = Map() }
type Trees = Map<(Symbol, Int, Int), List<Text>>

// Returns whether the fragment has more than one reading, over all documents that have it there.
pub fn has_several(rules: [Rule], start: Str, tokens: [Str], placement: Placement) -> Bool {
  last = tokens.size + 2
  var world = World { rules, last, from: 1, to: last - 1, wanted: "" }
  for at, token in tokens { world.add_token(token, at + 1, at + 2) }

  // The first point stands for anywhere before the fragment, and the last for anywhere after it.
  for rule in rules {
    for symbol in rule.body {
      :token(name) = symbol else continue
      for (a, b) in [(0, 0), (0, 1), (last - 1, last), (last, last)] { world.add_token(name, a, b) }
    }
  }

  world.grow()
  var found = Set<Text>()
  for a in [0, 1] {
    for b in [last - 1, last] {
      if (placement.starts_document and a == 0) or (placement.ends_document and b == last) {
        continue
      }

      found.extend(world.trees_of(:construct(start), a, b))
    }
  }

  found.size > 1
}

// Returns whether some parse of this one document gives that reading of its tokens in from..to.
pub fn is_reading(
  rules: [Rule],
  start: Str,
  document: [Str],
  from: Int,
  to: Int,
  wanted: Str,
) -> Bool {
  var world = World { rules, last: document.size, from, to, wanted }
  for at, token in document { world.add_token(token, at, at + 1) }
  world.grow()
  world.trees_of(:construct(start), 0, document.size).has(wanted)
}

fn World.add_token(edit self, name: Str, a: Int, b: Int) {
  @trees[(:token(name), a, b)] = ["{name}@{a - @from}"]
}

fn World.trees_of(self, symbol: Symbol, a: Int, b: Int) -> List<Text> {
  @trees.get((symbol, a, b)) else []
}

fn World.grow(edit self) {
  var is_changed = true
  while replace(edit is_changed, false) {
    for number in 0..@rules.size {
      for a in 0..=@last {
        for (b, tree) in @apply(number, a) {
          edit kept = @trees.get_or_insert((:construct(@rules[number].name), a, b), [])
          if not kept.has(tree) and is_worth_keeping(tree, kept.size, @wanted) {
            kept.push(tree)
            is_changed = true
          }
        }
      }
    }
  }
}

// A rule's first few symbols, written as the fragment sees them. `holder` is the tree of one that
// holds the whole fragment.
data Row { words: List<Text> = [], holder: Text? = none }

// Returns trees that a rule makes from point a, each with the point where it ends.
fn World.apply(self, number: Int, a: Int) -> List<(Int, Text)> {
  var made = List<(Int, Text)>()
  for is_open_right in [false, true] {
    for b, rows in @rows(number, a, is_open_right) {
      if (b > @to) != is_open_right { continue }
      for row in rows { made.push((b, @write(number, a, b, row))) }
    }
  }

  made
}

// Returns rows for a rule's whole body, by the point where they end. They're limited as trees are,
// or a long rule would have exponentially many.
fn World.rows(self, number: Int, a: Int, is_open_right: Bool) -> Map<Int, List<Row>> {
  var reached: Map<Int, List<Row>> = Map.of_pairs([(a, [Row {}])])
  for symbol in @rules[number].body {
    for at, rows in replace(edit reached, Map()) {
      for b in at..=if is_open_right { @last } else { @to } {
        is_holder = symbol is :construct(_) and at <= @from and b >= @to
        is_cut_off = (a < @from and b <= @from) or (is_open_right and at >= @to)
        for tree in @trees_of(symbol, at, b) {
          word = if is_cut_off { "{symbol}" } else { tree }
          for row in rows {
            longer = if is_holder { Row { holder: tree } } else { row.followed_by(word) }
            edit kept = reached.get_or_insert(b, [])

            // A row with a holder may give the same tree as one without, so each kind has a limit.
            alike = kept.count(other => (other.holder is none) == (longer.holder is none))
            if not kept.has(longer) and is_worth_keeping(longer.text(), alike, @wanted) {
              kept.push(longer)
            }
          }
        }
      }
    }
  }

  reached
}

fn Row.followed_by(self, word: Str) -> Row {
  if @holder is none { Row { words: @words + [Text(word)] } } else { self }
}

fn Row.text(self) -> Text { @holder else @words.join(" ") }

fn is_worth_keeping(text: Str, kept: Size, wanted: Str) -> Bool {
  kept < 2 or wanted.contains(text)
}

fn World.write(self, number: Int, a: Int, b: Int, row: Row) -> Text {
  if (a < @from and b <= @from) or (a >= @to and b > @to) { return "outside" }

  // Only the smallest construct that holds the fragment is part of a reading.
  if row.holder is some(tree) { return tree }

  span = (max(a, @from) - @from, min(b, @to) - @from)
  notation(@rules[number].name, number, span, (a < @from, b > @to), row.words)
}

// The tests write the parser's nodes this way too.
pub fn notation(name: Str, rule: Int, span: (Int, Int), open: (Bool, Bool), words: [Text]) -> Text {
  "{name}#{rule}{span}{open}[{words.join(" ")}]"
}
