// Cuts a fragment's part out of the tree of a whole document.

part proofs/cutting

import ./parses { Branch, Cut }
import ./reading { Child, Node }
import ./rules { Rule }
import ./unfolding { Steps }

// How many tokens and steps a subtree has.
data Extent { tokens: Size, steps: Size }

// Where a symbol lies, counting from the fragment's first token. A token has no step.
data Span { step: Size?, start: Int, end: Int }

type Tree {
  rules: [Rule],
  steps: [Size],
  extents: List<Extent>,
  document: ProofOnly<List<Text>>,
  offset: ProofOnly<Size>,
}
  claim are_measured(@extents, Steps { rules: @rules, steps: @steps }, 0)

// Returns a reading's nodes. `steps` is a leftmost derivation of the document, in which the
// fragment is the `size` tokens after the first `offset`. Only the proof reads `document`.
pub fn cut(
  rules: [Rule],
  steps: [Size],
  offset: Size,
  size: Size,
  document: ProofOnly<List<Text>>,
) -> List<Node> {
  spec whole = Steps { rules, steps }.branch(0, -offset)

  proved require whole.is_parse(rules, document, offset) and whole.end >= size
  claim result.is_empty() == (size == 0)
  claim size == 0 or any cut: Cut {
    cut.whole == whole and cut.fits(result, size) and cut.has_parses(rules, document, offset)
  }

  claim reading.listed_nodes(result) == range_list(1, max(result.size, 1))

  if size == 0 { return [] }

  tree = Tree { rules, steps, extents: measure(rules, steps), document, offset: proof_only(offset) }
  var root = Span { step: 0, start: -offset, end: tree.extents[0].tokens - offset }
  while tree.children(root).first_where(child => holds_fragment(child, size)) is some(inner) {
    invariant tree.has(root) and tree.branch(root).holds_fragment(size)
    invariant every smallest: Branch {
      if tree.branch(root).narrows_to(smallest, size) { whole.narrows_to(smallest, size) }
    }

    root = inner
  }

  prove every child in tree.branch(root).children { not child.holds_fragment(size) }

  // A span's index in this list is its node's number.
  var spans: List<Span> = [root], nodes = List<Node>()
  while spans.get(nodes.size) is some(span) {
    invariant nodes.size <= spans.size
      and spans.size > 0
      and spans[0] == root
      and every each in spans { tree.has(each) and each.touches(size) }
    invariant every id, node in nodes {
      parses.shows(node, tree.branch(spans[id]), id, tree.branches(spans), size)
    }

    spec before = spans
    nodes.push(tree.node(span, size, edit spans))
    prove parses.shows(
      nodes[nodes.size - 1],
      tree.branch(span),
      nodes.size - 1,
      tree.branches(spans),
      size,
    )
  }

  spec made = Cut { whole, branches: tree.branches(spans) }
  prove made.fits(nodes, size) and made.has_parses(rules, document, offset)

  nodes
}

fn holds_fragment(span: Span, size: Size) -> Bool {
  span.step is not none and span.start <= 0 and span.end >= size
}

// Returns the extent of each step's subtree. Children come after their parent, so this goes
// backward.
fn measure(rules: [Rule], steps: [Size]) -> List<Extent> {
  claim are_measured(result, Steps { rules, steps }, 0)

  spec tree = Steps { rules, steps }
  var extents = List.filled(steps.size, Extent { tokens: 0, steps: 1 })
  for step, rule in reverse steps {
    for at, symbol in rules[rule].body {
      invariant are_measured(extents, tree, step + 1)
        and extents[step].is_length(tree.length(step, at))

      if symbol is :token(_) {
        extents[step].tokens += 1
      } else {
        child = extents[step + extents[step].steps]
        extents[step].tokens += child.tokens
        extents[step].steps += child.steps
      }
    }
  }

  extents
}

// Makes a construct's node, and adds the constructs among its children to `spans`.
fn Tree.node(self, span: Span, size: Size, edit spans: List<Span>) -> Node {
  proved require size > 0 and @has(span) and span.touches(size)
  claim (old spans).is_prefix_of(spans)
    and every id in old spans.size..spans.size { @has(spans[id]) and spans[id].touches(size) }
  claim result.inner_nodes() == range_list(old spans.size, spans.size)
  claim parses.shows(result, @branch(span), old spans.size - 1, @branches(spans), size)

  spec branch = @branch(span)
  spec first = spans
  rule = @steps[span.construct_step()]
  var node = Node {
    name: @rules[rule].name,
    rule,
    start: max(span.start, 0),
    end: min(span.end, size),
    is_open_left: span.start < 0,
    is_open_right: span.end > size,
    missing_before: [],
    children: [],
    missing_after: [],
  }

  // So an empty construct at the very edge is a child only if its parent isn't open there.
  for at, child in @children(span) {
    invariant node.inner_nodes() == range_list(first.size, spans.size)
    invariant parses.shows_children(
      node,
      branch.children[..at],
      first.size - 1,
      @branches(spans),
      size,
    )

    if node.is_open_left and child.end <= 0 {
      node.missing_before.push(@rules[rule].body[at])
    } else if node.is_open_right and child.start >= size {
      node.missing_after.push(@rules[rule].body[at])
    } else if child.step is none {
      node.children.push(:token(child.start))
    } else {
      node.children.push(:node(spans.size))
      spans.push(child)
    }
  }

  node
}

// Returns a span for each symbol of a construct's rule.
fn Tree.children(self, parent: Span) -> List<Span> {
  proved require @has(parent)
  claim @branch(parent).is_tiled() and result.size == @branch(parent).children.size
  claim every at, child in result {
    @stands_for(child, @branch(parent).children[at]) and (child.step is none or @has(child))
  }

  spec own = parent.step else 0
  proof unfolding.lists_children(@all(), own, parent.start)
  var children = List<Span>(), step = parent.construct_step() + 1, start = parent.start
  for at, symbol in @rules[@steps[parent.construct_step()]].body {
    invariant step == own + @all().length(own, at).steps
      and start == parent.start + @all().length(own, at).tokens
    invariant children.size == at
      and every i, child in children { @stands_for(child, @all().child(own, parent.start, i)) }

    if symbol is :token(_) {
      children.push(Span { step: none, start, end: start + 1 })
      start += 1
    } else {
      children.push(Span { step, start, end: start + @extents[step].tokens })
      start += @extents[step].tokens
      step += @extents[step].steps
    }
  }

  children
}

fn Span.construct_step(self) -> Size { @step else panic("a token has no rule and no children") }
