// Relates extents and spans to the branches of the derivation's tree.

part of cutting

spec fn Extent.is_length(self, length: unfolding.Length) -> Bool {
  @tokens == length.tokens and @steps == length.steps
}

// The extents from `first` on are right.
spec fn are_measured(extents: [Extent], tree: Steps, first: Int) -> Bool {
  extents.size == tree.steps.size
    and every step, extent in extents { step < first or extent.is_length(tree.whole_length(step)) }
}

spec fn Tree.all(self) -> Steps { Steps { rules: @rules, steps: @steps } }

spec fn Tree.branch(self, span: Span) -> Branch { @all().branch(span.step else 0, span.start) }

spec fn Tree.branches(self, spans: [Span]) -> [Branch] { spans.map(span => @branch(span)) }

// The span is that of a construct in the document's parse.
spec fn Tree.has(self, span: Span) -> Bool {
  span.step is not none
    and span.end == @branch(span).end
    and @branch(span).is_parse(@rules, @document, @offset)
}

spec fn Tree.stands_for(self, span: Span, branch: Branch) -> Bool {
  span.start == branch.start
    and span.end == branch.end
    and if span.step is none { branch.symbol is :token(_) } else { branch == @branch(span) }
}

spec fn Span.touches(self, size: Int) -> Bool { @start <= size and @end >= 0 }
