// Grows a document from a random tree, and parses its pieces. The tree shows one reading of each
// piece with no search, so these can be much longer than the models allow.

import midparse { Graded, Grammar, Node, Placement, Reading, Rule, Symbol }
import random { Rng }
import ../helpers/answers { count_around }
import ../helpers/checks
import ../helpers/laws
import ../helpers/samples { anywhere, at_end, at_start, whole }
import ../models/grades_model { Avoided }
import ../models/lists_model

// A token has no rule. `start` and `end` count the document's tokens.
data Tree { symbol: Symbol, rule: Size?, start: Size, end: Size, children: List<Tree> }

// `endings` has a rule for each construct that can be finished, and using only those does finish.
type Grower { rules: [Rule], endings: Map<Text, Size>, budget: Int, tokens: List<Text> = [] }

fn can_finish(rule: Rule, endings: Map<Text, Size>) -> Bool {
  not rule.body.any(symbol => symbol is :construct(name) and not endings.has(name))
}

fn endings_of(rules: [Rule]) -> Map<Text, Size> {
  var endings = Map<Text, Size>()
  while rules.find_where(rule => not endings.has(rule.name) and can_finish(rule, endings))
      is some(number) {
    endings[rules[number].name] = number
  }

  endings
}

fn Grower.grow(edit self, edit rng: Rng, symbol: Symbol) -> Tree {
  start = @tokens.size
  match symbol {
    :token(name) => {
      @tokens.push(name)
      Tree { symbol, rule: none, start, end: start + 1, children: [] }
    }
    :construct(name) => {
      rule = @choose(edit rng, name)
      var children = List<Tree>()
      for inner in copy @rules[rule].body { children.push(@grow(edit rng, inner)) }
      Tree { symbol, rule, start, end: @tokens.size, children }
    }
  }
}

fn Grower.choose(edit self, edit rng: Rng, name: Str) -> Size {
  @budget -= 1
  if @budget < 0 { return @endings[name] }

  numbers = List.filled_by(@rules.size, number => Size(number))
  usable = numbers.filter(at => @rules[at].name == name and can_finish(@rules[at], @endings))
  rng.choice(usable) else panic("only constructs that can be finished are grown")
}

// Expects the node, and all below it, to be what the piece from..to sees of this tree.
fn expect_same(reading: Reading, node: Node, tree: Tree, from: Size, to: Size) {
  expect tree.symbol == :construct(node.name) and tree.rule == node.rule
  expect (from + node.start, from + node.end) == (max(tree.start, from), min(tree.end, to))
  expect (node.is_open_left, node.is_open_right) == (tree.start < from, tree.end > to)

  before = tree.children.filter(child => tree.start < from and child.end <= from)
  after = tree.children.filter(child => tree.end > to and child.start >= to)
  expect node.missing_before == before.map(child => child.symbol)
  expect node.missing_after == after.map(child => child.symbol)
  expect before.size + node.children.size + after.size == tree.children.size

  for at, child in node.children {
    inner = tree.children[before.size + at]
    match child {
      :token(index) => expect inner.rule is none and inner.start == from + index
      :node(id) => expect_same(reading, reading.nodes[id], inner, from, to)
    }
  }
}

// Returns whether the piece had only one reading.
fn expect_piece(
  grammar: Grammar,
  document: [Text],
  tree: Tree,
  from: Size,
  to: Size,
  placement: Placement,
) -> Bool {
  outcome = grammar.parse(document[from..to], placement)
  expect outcome is :accepted(_)
  :accepted(reading) = outcome else return false

  expect count_around(reading) <= document.size - (to - from)
  lists_model.expect_right_lists(reading)
  checks.expect_in_place(reading, placement)
  laws.expect_same_in_a_mirror(grammar, reading, placement)
  laws.expect_no_shortcut(grammar, reading, placement)

  // If there's only one reading, it's this tree's.
  if not reading.has_others {
    expect_same(reading, reading.nodes[0], holder(tree, from, to), from, to)
  }

  not reading.has_others
}

fn holder(tree: Tree, from: Size, to: Size) -> Tree {
  inner = tree.children.first_where(
    child => child.rule is not none and child.start <= from and child.end >= to
  )

  if inner is some(found) { holder(found, from, to) } else { tree }
}

// Returns the longest of several documents, since most are very short.
fn long_document(edit rng: Rng, grammar: Grammar, budget: Int) -> (List<Text>, Tree) {
  endings = endings_of(grammar.rules)
  var grown = List<(List<Text>, Tree)>()
  for _ in 0..10 {
    var grower = Grower { rules: grammar.rules, endings, budget }
    tree = grower.grow(edit rng, :construct(grammar.start))
    grown.push((grower.tokens, tree))
  }

  grown.max_by(each => each.0.size) else panic("the list isn't empty")
}

// Returns the sizes of the pieces that had only one reading.
fn try_pieces(edit rng: Rng, grammar: Grammar, budget: Int, max_size: Size) -> List<Size> {
  (document, tree) = long_document(edit rng, grammar, budget)
  var sizes = List<Size>()
  for _ in 0..min(12, document.size) {
    from = rng.below(document.size)
    to = min(from + 1 + rng.below(max_size), document.size)
    if expect_piece(grammar, document, tree, from, to, anywhere) { sizes.push(to - from) }
  }

  sizes
}

test "long pieces of a large random grammar's documents agree with their trees" (seed: u64) {
  set_time_limit(120s)
  var rng = random.new(seed)
  rules = samples.random_rules(edit rng, :large)
  if endings_of(rules).has("s") { _ = try_pieces(edit rng, Grammar.new(rules, "s"), 30, 60) }
}

test "long pieces of a programming language agree with their trees" (seed: u64) {
  set_time_limit(120s)
  var rng = random.new(seed)
  _ = try_pieces(edit rng, Grammar.from_text(samples.language), 400, 200)
}

test "a whole program is read as the tree that it grew from" (seed: u64) {
  var rng = random.new(seed)
  grammar = Grammar.from_text(samples.language)
  (document, tree) = long_document(edit rng, grammar, 400)
  :accepted(reading) = grammar.parse(document) else panic("a document was rejected")
  if document.is_empty() { return }
  expect_same(reading, reading.nodes[0], holder(tree, 0, document.size), 0, document.size)
}

test "long pieces that have only one reading are compared with their trees" {
  var rng = random.new(1), sizes = List<Size>()
  grammar = Grammar.from_text(samples.brackets)
  for _ in 0..40 { sizes.append(try_pieces(edit rng, grammar, 400, 200)) }
  expect sizes.count(size => size >= 50) >= 200
}

// Adds a node for each construct in the tree that has tokens in the piece from..to.
fn add_seen(edit nodes: List<Node>, tree: Tree, from: Size, to: Size) {
  :construct(name) = tree.symbol else return
  rule = tree.rule else return
  if tree.end <= from or tree.start >= to { return }
  nodes.push(Node {
    name,
    rule,
    start: max(tree.start, from) - from,
    end: min(tree.end, to) - from,
    is_open_left: tree.start < from,
    is_open_right: tree.end > to,
    missing_before: [],
    children: [],
    missing_after: [],
  })

  for child in tree.children { add_seen(edit nodes, child, from, to) }
}

// `real` is what the piece sees of the tree that it was cut from, which has `around` more tokens.
fn expect_borne_out(edit rng: Rng, found: Graded, real: [Node], around: Int) {
  for id, node in found.reading.nodes {
    grade = found.grades[id] else continue
    avoided = Avoided { node, by_rule: grade != :guessed }
    is_lacking = not real.any(other => avoided.covers(other))
    if grade == :certain { expect not is_lacking }
    if grade == :name_certain {
      expect real.any(other => Avoided { node, by_rule: false }.covers(other))
    }

    // Each rival takes a parse, so this only asks for some.
    if grade == :certain or not rng.chance(0.1) { continue }
    expect found.rival(id)?.reading is some(rival)
      and not rival.nodes.any(other => avoided.covers(other))
      and (not is_lacking or count_around(rival) <= around)
  }
}

fn try_graded_pieces(edit rng: Rng, grammar: Grammar, budget: Int, max_size: Size) {
  (document, tree) = long_document(edit rng, grammar, budget)
  for _ in 0..min(4, document.size) {
    from = rng.below(document.size)
    to = min(from + 1 + rng.below(max_size), document.size)
    expect_graded_piece(edit rng, grammar, document, tree, from, to, anywhere)
  }
}

fn expect_graded_piece(
  edit rng: Rng,
  grammar: Grammar,
  document: [Text],
  tree: Tree,
  from: Size,
  to: Size,
  placement: Placement,
) {
  :accepted(found) =
    grammar.parse_graded(document[from..to], placement) else panic("a piece was rejected")

  var real = List<Node>()
  add_seen(edit real, holder(tree, from, to), from, to)
  expect_borne_out(edit rng, found, real, document.size - (to - from))
  lists_model.expect_right_certain_subtrees(found)
  laws.expect_same_grades_in_a_mirror(grammar, found, placement)
}

test "a long piece's certain and name-certain nodes are in the tree that it came from" (seed: u64) {
  set_time_limit(120s)
  var rng = random.new(seed)
  for rules in [samples.random_rules(edit rng, :large), samples.random_lists(edit rng)] {
    if endings_of(rules).has("s") { try_graded_pieces(edit rng, Grammar.new(rules, "s"), 40, 40) }
  }

  try_graded_pieces(edit rng, Grammar.from_text(samples.language), 400, 200)
}

// Tries the start of a document, its end and the whole of it, and says which each is.
fn try_ends(edit rng: Rng, grammar: Grammar, budget: Int, max_size: Size) {
  (document, tree) = long_document(edit rng, grammar, budget)
  if document.is_empty() { return }

  for placement in [at_start, at_end, whole] {
    size = if placement == whole {
      document.size
    } else {
      1 + rng.below(min(document.size, max_size))
    }

    if size > max_size { continue }

    from = if placement.starts_document { 0 } else { document.size - size }
    to = from + size
    _ = expect_piece(grammar, document, tree, from, to, placement)
    expect_graded_piece(edit rng, grammar, document, tree, from, to, placement)
  }
}

test "long pieces that start or end a document agree with their trees" (seed: u64) {
  set_time_limit(120s)
  var rng = random.new(seed)
  for rules in [samples.random_rules(edit rng, :large), samples.random_lists(edit rng)] {
    if endings_of(rules).has("s") { try_ends(edit rng, Grammar.new(rules, "s"), 12, 60) }
  }

  try_ends(edit rng, Grammar.from_text(samples.language), 100, 200)
}
