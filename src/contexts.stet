// Finds the shortest text that a document can have around each construct, by Dijkstra's search.
//
// frame.stet has a second search, for a fragment that starts or ends its document. The two break
// ties differently, so putting one in the other's place would change the examples that callers get.

import ./count { Count }
import ./numbered { Numbered, Part, Production }
import ./shortest { DottedRule, Shortest }

// Where a construct stands in the document that has the fewest `tokens` around it. `parent` is the
// rule that it's in, with the dot just before it, or none for the start symbol.
pub data Context { parent: DottedRule?, tokens: Count }

// A context that a search has come across. The closest are taken first, and each construct keeps
// the first that's taken. Each search has its own measure of distance.
pub data Candidate { construct: Size, context: Context, distance: Count }

pub fn first_candidate(grammar: Numbered) -> Candidate {
  context = Context { parent: none, tokens: Count(0) }
  Candidate { construct: grammar.start, context, distance: Count(0) }
}

pub fn is_closer(a: Candidate, b: Candidate) -> Bool { a.distance < b.distance }

pub fn context_of(construct: Size, contexts: [Context?]) -> Context {
  contexts[construct] else panic("only constructs that have a context are used")
}

// Returns each construct's shortest context, or none for one that's in no document.
pub fn shortest_contexts(grammar: Numbered, texts: [Shortest?]) -> List<Context?> {
  // The search misses no construct that's in some document.
  claim is_reached(grammar.start, result)
  claim every production in grammar.productions {
    if is_used(production, texts, result) {
      every part in production.body {
        if part is :construct(inner) { is_reached(inner, result) }
      }
    }
  }

  definitions = grammar.definitions()
  var found = List<Context?>.filled(texts.size, none), candidates = Heap<Candidate>()
  candidates.push(first_candidate(grammar), is_closer)

  while candidates.pop(is_closer) is some(Candidate { construct: head, context, .. }) {
    invariant every production in grammar.productions {
      if is_used(production, texts, found) {
        are_sought(production.body, found, candidates.items())
      }
    }

    if found[head] is not none { continue }
    found[head] = context

    for done, rule in definitions[head] {
      invariant is_sought(grammar.start, found, candidates.items())
      invariant every other, production in grammar.productions {
        if is_used(production, texts, found)
            and (production.head != head or definitions[head][..done].has(other)) {
          are_sought(production.body, found, candidates.items())
        }
      }

      body = grammar.productions[rule].body
      if not shortest.can_finish(body, texts) { continue }

      margins = shortest.margins_of(body, texts)
      spec before = candidates.items()
      for dot, part in body {
        invariant every each in before { candidates.items().has(each) }
        invariant are_sought(body[..dot], found, candidates.items())

        :construct(inner) = part else continue
        tokens = context.tokens.plus(margins[dot].before).plus(margins[dot + 1].after)
        around = Context { parent: DottedRule { rule, dot }, tokens }
        candidate = Candidate { construct: inner, context: around, distance: tokens }
        candidates.push(candidate, is_closer)
      }
    }
  }

  found
}

// Of the constructs that are in some document, returns the one with the shortest text whose tree is
// over the limit. No example is made of the others, so they can be any size.
pub fn find_too_large(texts: [Shortest?], contexts: [Context?], max_tree_size: u32) -> Size? {
  var too_large = List<Size>()
  for construct, context in contexts {
    if context is not none and shortest.text_of(construct, texts).tree_size > Count(max_tree_size) {
      too_large.push(construct)
    }
  }

  too_large.min_by(construct => shortest.text_of(construct, texts).rank())
}

// The construct has a context.
pub spec fn is_reached(construct: Size, contexts: [Context?]) -> Bool {
  construct < contexts.size and contexts[construct] is not none
}

// The rule can be finished, and its construct is in some document.
pub spec fn is_used(production: Production, texts: [Shortest?], contexts: [Context?]) -> Bool {
  is_reached(production.head, contexts) and shortest.are_known(production.body, texts)
}

// The construct has a context, or a candidate for one.
pub spec fn is_sought(construct: Size, found: [Context?], candidates: [Candidate]) -> Bool {
  is_reached(construct, found) or any each in candidates { each.construct == construct }
}

spec fn are_sought(parts: [Part], found: [Context?], candidates: [Candidate]) -> Bool {
  every part in parts {
    if part is :construct(inner) { is_sought(inner, found, candidates) }
  }
}
