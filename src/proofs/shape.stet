// The steps behind `follows_from_a_parse`.

part of shape

spec fn is_cut(found: Reading, rules: [Rule], cut: Cut) -> Bool {
  found.tokens.size > 0
    and cut.has_parses(rules, found.prefix + found.tokens + found.suffix, found.prefix.size)
    and cut.fits(found.nodes, found.tokens.size)
}

proof fn follows_from_a_cut(found: Reading, rules: [Rule], cut: Cut) {
  require is_cut(found, rules, cut)
  claim is_well_formed(found, rules)

  narrows_to_a_holder(cut.whole, cut.branches[0], found.tokens.size)
  prove every id, node in found.nodes {
    is_in_range(found, id)
      and lines_up(found, node, rules)
      and is_covered(found, node)
      and is_open_at_edges(found, node)
  } by {
    one_node(found, rules, cut, id)
  }
}

proof fn narrows_to_a_holder(outer: Branch, inner: Branch, size: Int) {
  require outer.narrows_to(inner, size)
  claim inner.holds_fragment(size)

  if outer.children.first_where(child => child.narrows_to(inner, size)) is some(child) {
    narrows_to_a_holder(child, inner, size)
  }
}

proof fn one_node(found: Reading, rules: [Rule], cut: Cut, id: Int) {
  spec node = found.nodes[id]

  require is_cut(found, rules, cut), 0 <= id < found.nodes.size

  claim is_in_range(found, id), lines_up(found, node, rules)
  claim is_covered(found, node), is_open_at_edges(found, node)

  branch = cut.branches[id]
  size = found.tokens.size
  first = node.missing_before.size
  prove branch.is_parse(rules, found.prefix + found.tokens + found.suffix, found.prefix.size)
  prove parses.shows(node, branch, id, cut.branches, size)
  prove branch.is_tiled()
  prove every at, child in node.children {
    parses.points_to(child, branch.children[first + at], id, cut.branches)
  }

  prove every at, child in node.children {
    symbol_of(found, child) == branch.children[first + at].symbol
      and extent_of(found, child)
        == (max(branch.children[first + at].start, 0), min(branch.children[first + at].end, size))
  }
}
