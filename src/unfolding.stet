// Builds the parse tree that a derivation's steps describe. This is all proof code.

import ./derivation
import ./parses { Branch }
import ./rules { Rule, Symbol }

pub spec data Steps { rules: List<Rule>, steps: List<Size> }

// How many tokens and steps a stretch of the tree has.
pub spec data Length { tokens: Int, steps: Int }

pub spec fn Steps.rule(self, step: Int) -> Rule {
  number = @steps.get(step) else return Rule { name: "", body: [] }
  @rules.get(number) else Rule { name: "", body: [] }
}

// The length of a step and the first `count` symbols of its rule.
pub spec fn Steps.length(self, step: Int, count: Int) -> Length {
  decreases (max(@steps.size - step, 0), max(count, 0))
  claim result.steps >= 1 and result.tokens >= 0

  if not (0 < count <= @rule(step).body.size) { return Length { tokens: 0, steps: 1 } }
  so_far = @length(step, count - 1)
  if @rule(step).body[count - 1] is :token(_) {
    return Length { ..so_far, tokens: so_far.tokens + 1 }
  }

  child = step + so_far.steps
  inner = @length(child, @rule(child).body.size)
  Length { tokens: so_far.tokens + inner.tokens, steps: so_far.steps + inner.steps }
}

pub spec fn Steps.whole_length(self, step: Int) -> Length { @length(step, @rule(step).body.size) }

// A step's subtree, if that begins at `start`.
pub spec fn Steps.branch(self, step: Int, start: Int) -> Branch {
  decreases (max(@steps.size - step, 0), 2, 0)

  Branch {
    symbol: :construct(@rule(step).name),
    rule: @steps.get(step) else 0,
    start,
    end: start + @whole_length(step).tokens,
    children: @children(step, start, @rule(step).body.size),
  }
}

spec fn Steps.children(self, step: Int, start: Int, count: Int) -> [Branch] {
  require 0 <= count <= @rule(step).body.size
  decreases (max(@steps.size - step, 0), 1, count)
  claim result.size == count

  if count == 0 { return [] }
  @children(step, start, count - 1) + [@child(step, start, count - 1)]
}

pub spec fn Steps.child(self, step: Int, start: Int, at: Int) -> Branch {
  require 0 <= at < @rule(step).body.size
  decreases (max(@steps.size - step, 0), 0, 0)

  so_far = @length(step, at)
  symbol = @rule(step).body[at]
  from = start + so_far.tokens
  if symbol is :construct(_) { return @branch(step + so_far.steps, from) }
  Branch { symbol, rule: 0, start: from, end: from + 1, children: [] }
}

pub proof fn lists_children(tree: Steps, step: Int, start: Int) {
  spec branch = tree.branch(step, start)

  claim branch.children.size == tree.rule(step).body.size and branch.is_tiled()
  claim every at, child in branch.children { child == tree.child(step, start, at) }

  lists_some_children(tree, step, start, tree.rule(step).body.size)
}

proof fn lists_some_children(tree: Steps, step: Int, start: Int, count: Int) {
  require 0 <= count <= tree.rule(step).body.size
  decreases count
  claim every at, child in tree.children(step, start, count) {
    child == tree.child(step, start, at)
      and child.start == start + tree.length(step, at).tokens
      and child.end == start + tree.length(step, at + 1).tokens
      and child.start <= child.end <= start + tree.length(step, count).tokens
  }

  if count > 0 { lists_some_children(tree, step, start, count - 1) }
}

// The tree of a document's derivation is a parse of all of that document.
pub proof fn is_a_parse(tree: Steps, start: Text, document: [Text], offset: Int) {
  spec whole = tree.branch(0, -offset)

  require derivation.derives(tree.rules, [:construct(start)], tree.steps, document)

  claim whole.symbol == :construct(start) and whole.end == document.size - offset
  claim whole.is_parse(tree.rules, document, offset)

  construct_parses(tree, [:construct(start)], 0, document, 0, offset)
}

// What's left of a derivation, after `step` steps and `from` tokens.
spec fn Steps.goes_on(self, pending: [Symbol], step: Int, document: [Text], from: Int) -> Bool {
  0 <= step <= @steps.size
    and 0 <= from <= document.size
    and derivation.derives(@rules, pending, @steps[step..], document[from..])
}

proof fn construct_parses(
  tree: Steps,
  pending: [Symbol],
  step: Int,
  document: [Text],
  from: Int,
  offset: Int,
) {
  spec branch = tree.branch(step, from - offset)
  spec length = tree.whole_length(step)

  require pending.size > 0, pending[0] is :construct(_), tree.goes_on(pending, step, document, from)
  decreases (max(tree.steps.size - step, 0), 1, 0)

  claim branch.symbol == pending[0] and branch.is_parse(tree.rules, document, offset)
  claim tree.goes_on(pending[1..], step + length.steps, document, from + length.tokens)

  body = tree.rule(step).body
  children_parse(tree, pending[1..], step, document, from, offset, body.size)
  lists_children(tree, step, from - offset)
}

proof fn children_parse(
  tree: Steps,
  rest: [Symbol],
  step: Int,
  document: [Text],
  from: Int,
  offset: Int,
  count: Int,
) {
  spec body = tree.rule(step).body
  spec length = tree.length(step, count)

  require 0 <= count <= body.size, tree.goes_on(body + rest, step + 1, document, from)
  decreases (max(tree.steps.size - step, 0), 0, count)

  claim tree.goes_on(body[count..] + rest, step + length.steps, document, from + length.tokens)
  claim every at in 0..count {
    tree.child(step, from - offset, at).symbol == body[at]
      and tree.child(step, from - offset, at).is_parse(tree.rules, document, offset)
  }

  if count == 0 { return }
  children_parse(tree, rest, step, document, from, offset, count - 1)
  so_far = tree.length(step, count - 1)
  pending = body[count - 1..] + rest
  if body[count - 1] is :construct(_) {
    construct_parses(tree, pending, step + so_far.steps, document, from + so_far.tokens, offset)
  }
}
