// Cuts a fragment's part out of the tree of a whole document.

import ./reading { Child, Node }
import ./rules { Rule }

// How many tokens and steps a subtree has.
data Extent { tokens: Size, steps: Size }

// Where a symbol lies, counting from the fragment's first token. A token has no step.
data Span { step: Size?, start: Int, end: Int }

type Tree { rules: [Rule], steps: [Size], extents: List<Extent> }

// Returns a reading's nodes. `steps` is a leftmost derivation of the document, in which the
// fragment is the `size` tokens after the first `offset`.
pub fn cut(rules: [Rule], steps: [Size], offset: Size, size: Size) -> List<Node> {
  if size == 0 { return [] }

  tree = Tree { rules, steps, extents: measure(rules, steps) }
  var root = Span { step: 0, start: -offset, end: tree.extents[0].tokens - offset }
  while tree.children(root).first_where(child => holds_fragment(child, size)) is some(inner) {
    root = inner
  }

  // A span's place in this list is its node's number.
  var spans: List<Span> = [root], nodes = List<Node>()
  while spans.get(nodes.size) is some(span) { nodes.push(tree.node(span, size, edit spans)) }
  nodes
}

fn holds_fragment(span: Span, size: Size) -> Bool {
  span.step is not none and span.start <= 0 and span.end >= size
}

// Returns the extent of each step's subtree. Children come after their parent, so this goes
// backward.
fn measure(rules: [Rule], steps: [Size]) -> List<Extent> {
  var extents = List.filled(steps.size, Extent { tokens: 0, steps: 1 })
  for step, rule in reverse steps {
    for symbol in rules[rule].body {
      if symbol is :token(_) {
        extents[step].tokens += 1
      } else {
        child = extents[step + extents[step].steps]
        extents[step].tokens += child.tokens
        extents[step].steps += child.steps
      }
    }
  }

  extents
}

// Makes a construct's node, and adds the constructs among its children to `spans`.
fn Tree.node(self, span: Span, size: Size, edit spans: List<Span>) -> Node {
  rule = @steps[span.construct_step()]
  var node = Node {
    name: @rules[rule].name,
    rule,
    start: max(span.start, 0),
    end: min(span.end, size),
    is_open_left: span.start < 0,
    is_open_right: span.end > size,
    missing_before: [],
    children: [],
    missing_after: [],
  }

  // So an empty construct at the very edge is a child only if its parent isn't open there.
  for at, child in @children(span) {
    if node.is_open_left and child.end <= 0 {
      node.missing_before.push(@rules[rule].body[at])
    } else if node.is_open_right and child.start >= size {
      node.missing_after.push(@rules[rule].body[at])
    } else if child.step is none {
      node.children.push(:token(child.start))
    } else {
      node.children.push(:node(spans.size))
      spans.push(child)
    }
  }

  node
}

// Returns a span for each symbol of a construct's rule.
fn Tree.children(self, parent: Span) -> List<Span> {
  var children = List<Span>(), step = parent.construct_step() + 1, start = parent.start
  for symbol in @rules[@steps[parent.construct_step()]].body {
    if symbol is :token(_) {
      children.push(Span { step: none, start, end: start + 1 })
      start += 1
    } else {
      children.push(Span { step, start, end: start + @extents[step].tokens })
      start += @extents[step].tokens
      step += @extents[step].steps
    }
  }

  children
}

fn Span.construct_step(self) -> Size { @step else panic("a token has no rule and no children") }
