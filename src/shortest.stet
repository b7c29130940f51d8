// Finds each construct's shortest text. Examples are made of these. The search is Dijkstra's, as
// Knuth extended it to grammars.

part proofs/shortest

import ./count { Count }
import ./numbered { Numbered, Part, Production, Surroundings }
import ./rules { GrammarError }

// How a construct's shortest text is made. `tree_size` counts its tokens and constructs.
pub data Shortest { rule: Size, tokens: Count, tree_size: Count }

// A rule with a dot in it, after the first `dot` symbols of its body.
pub data DottedRule { rule: Size, dot: Size }

// The fewest tokens that a rule's symbols can match on either side of a dot.
pub data Margins { before: Count, after: Count }

// Returns each construct's shortest text, or none for one that can never be finished.
pub fn shortest_texts(grammar: Numbered) -> List<Shortest?> fails GrammarError {
  claim if succeeds {
    every production in grammar.productions { is_settled(production, result) }
  }

  claim if fails :no_documents(_) { grammar.has_no_documents() }

  users = grammar.users()
  var found = List<Shortest?>.filled(users.size, none), candidates = Heap<Shortest>()

  // A rule becomes a candidate once none of the constructs in its body is still unknown.
  var unknown = grammar.productions.map(each => each.body.count(part => part is :construct(_)))
  for rule, left in unknown {
    invariant is_heap(candidates.items(), is_shorter)
    invariant every each in candidates.items() { is_measured(grammar, each, found) }
    invariant every other in 0..rule {
      unknown[other] > 0 or any each in candidates.items() { each.rule == other }
    }

    if left == 0 { candidates.push(measure(grammar, rule, found), is_shorter) }
  }

  while candidates.pop(is_shorter) is some(candidate) {
    invariant found.size == users.size and unknown.size == grammar.productions.size
    invariant every rule, production in grammar.productions {
      unknown[rule] == unknown_in(production.body, found)
    }

    invariant is_search(grammar, found, unknown, candidates.items())

    head = grammar.productions[candidate.rule].head
    if found[head] is not none { continue }

    spec before = found
    found[head] = candidate
    prove every production in grammar.productions {
      unknown_in(production.body, before)
        == unknown_in(production.body, found) + production.body.count_of(:construct(head))
    } by {
      finding_one(production.body, before, found, head)
    }

    for at, rule in users[head] {
      invariant unknown.size == grammar.productions.size
      invariant every other, production in grammar.productions {
        unknown[other] == unknown_in(production.body, found) + users[head][at..].count_of(other)
      }

      invariant is_search(grammar, found, unknown, candidates.items())
      invariant not candidate.tokens.is_zero() or has_only_empties(found)

      prove grammar.productions[rule].body.has(:construct(head))
      unknown[rule] -= 1
      if unknown[rule] == 0 { candidates.push(measure(grammar, rule, found), is_shorter) }
    }
  }

  if found[grammar.start] is none {
    proof start_is_endless(grammar, found)
    fail :no_documents(grammar.construct_names[grammar.start])
  }

  found
}

pub fn can_finish(body: [Part], texts: [Shortest?]) -> Bool {
  claim result == are_known(body, texts)

  not body.any(part => part is :construct(construct) and texts[construct] is none)
}

// Returns the margins for each dot in a rule's body, including its end.
pub fn margins_of(body: [Part], texts: [Shortest?]) -> List<Margins> {
  claim result.size == body.size + 1
  claim every dot, each in result { each.are_at(body, dot, texts) }

  var margins = List.filled(body.size + 1, Margins { before: Count(0), after: Count(0) })
  for dot, part in body {
    invariant every done in 0..dot + 1 {
      margins[done].before.is_zero() == are_empty(body[..done], texts)
    }

    margins[dot + 1].before = margins[dot].before.plus(fewest_tokens(part, texts))
  }

  for dot, part in reverse body {
    invariant every done in dot..body.size + 1 {
      margins[done].after.is_zero() == are_empty(body[done..], texts)
    }

    margins[dot].after = margins[dot + 1].after.plus(fewest_tokens(part, texts))
  }

  margins
}

pub fn fewest_tokens(part: Part, texts: [Shortest?]) -> Count {
  match part {
    :token(_) => Count(1)
    :construct(construct) => text_of(construct, texts).tokens
  }
}

pub fn text_of(construct: Size, texts: [Shortest?]) -> Shortest {
  texts[construct] else panic("only rules that can be finished are used")
}

fn measure(grammar: Numbered, rule: Size, texts: [Shortest?]) -> Shortest {
  claim result.rule == rule and is_measured(grammar, result, texts)

  var total = Shortest { rule, tokens: Count(0), tree_size: Count(1) }
  for part in grammar.productions[rule].body {
    tree_size = if part is :construct(inner) { text_of(inner, texts).tree_size } else { Count(1) }
    total.tokens = total.tokens.plus(fewest_tokens(part, texts))
    total.tree_size = total.tree_size.plus(tree_size)
  }

  total
}

pub fn Shortest.rank(self) -> (Count, Count, Size) { (@tokens, @tree_size, @rule) }

fn is_shorter(a: Shortest, b: Shortest) -> Bool { a.rank() < b.rank() }

// If a rule's symbols all have texts then so has its construct, and likewise for empty texts. So
// the search has missed nothing that can be finished, and nothing that can be empty.
pub spec fn is_settled(production: Production, texts: [Shortest?]) -> Bool {
  (not are_known(production.body, texts) or is_known(:construct(production.head), texts))
    and (not are_empty(production.body, texts) or is_empty(:construct(production.head), texts))
}

pub spec fn is_known(part: Part, texts: [Shortest?]) -> Bool {
  part is not :construct(_)
    or part is :construct(construct) and construct < texts.size and texts[construct] is not none
}

pub spec fn is_empty(part: Part, texts: [Shortest?]) -> Bool {
  part is :construct(construct)
    and construct < texts.size
    and texts[construct] is some(text)
    and text.tokens.is_zero()
}

pub spec fn are_known(parts: [Part], texts: [Shortest?]) -> Bool {
  every part in parts { is_known(part, texts) }
}

pub spec fn are_empty(parts: [Part], texts: [Shortest?]) -> Bool {
  every part in parts { is_empty(part, texts) }
}

// A margin is zero just if the symbols on that side of the dot can all be empty.
pub spec fn Margins.are_at(self, body: [Part], dot: Int, texts: [Shortest?]) -> Bool {
  0 <= dot <= body.size
    and @before.is_zero() == are_empty(body[..dot], texts)
    and @after.is_zero() == are_empty(body[dot..], texts)
}
