// Finds each construct's shortest text, and the shortest text that a document can have around it.
// Examples are made of these. Both searches are Dijkstra's, as Knuth extended it to grammars.

import ./numbered { Numbered, Part }
import ./rules { GrammarError }

// How a construct's shortest text is made. `tree_size` counts its tokens and constructs.
pub data Shortest { rule: Size, tokens: Size, tree_size: Size }

// A position in a rule, after the first `dot` symbols of its body.
pub data Place { rule: Size, dot: Size }

// Where a construct stands in the document that has the fewest `tokens` around it. `parent` is the
// place just before it, or none for the start symbol.
pub data Context { parent: Place?, tokens: Size }

// Returns each construct's shortest text, or none for one that can never be finished.
pub fn shortest_texts(grammar: Numbered, max_tree_size: u32) -> List<Shortest?> fails GrammarError {
  users = grammar.users()
  var found = List<Shortest?>.filled(users.size, none), candidates = Heap<Shortest>()

  // A rule becomes a candidate once none of the constructs in its body is still unknown.
  var unknown = grammar.productions.map(each => each.body.count(part => part is :construct(_)))
  for rule, count in unknown {
    if count == 0 { candidates.push(measure(grammar, rule, found), is_shorter) }
  }

  while candidates.pop(is_shorter) is some(candidate) {
    head = grammar.productions[candidate.rule].head
    if found[head] is not none { continue }

    // Forty rules that each double the last would otherwise ask for an example that fills memory.
    if candidate.tree_size > max_tree_size { fail :too_large(grammar.construct_names[head]) }

    found[head] = candidate
    for rule in users[head] {
      unknown[rule] -= 1
      if unknown[rule] == 0 { candidates.push(measure(grammar, rule, found), is_shorter) }
    }
  }

  if found[grammar.start] is none { fail :no_documents(grammar.construct_names[grammar.start]) }
  found
}

// Returns each construct's shortest context, or none for one that's in no document.
pub fn shortest_contexts(grammar: Numbered, texts: [Shortest?]) -> List<Context?> {
  definitions = grammar.definitions()
  var found = List<Context?>.filled(texts.size, none), candidates = Heap<(Size, Context)>()
  candidates.push((grammar.start, Context { parent: none, tokens: 0 }), is_closer)

  while candidates.pop(is_closer) is some((head, context)) {
    if found[head] is not none { continue }
    found[head] = context

    for rule in definitions[head] {
      body = grammar.productions[rule].body
      if not can_finish(body, texts) { continue }

      total = context.tokens + body.sum(part => fewest_tokens(part, texts))
      for dot, part in body {
        :construct(inner) = part else continue
        tokens = total - fewest_tokens(part, texts)
        candidates.push((inner, Context { parent: Place { rule, dot }, tokens }), is_closer)
      }
    }
  }

  found
}

pub fn can_finish(body: [Part], texts: [Shortest?]) -> Bool {
  not body.any(part => part is :construct(construct) and texts[construct] is none)
}

pub fn fewest_tokens(part: Part, texts: [Shortest?]) -> Size {
  match part {
    :token(_) => 1
    :construct(construct) => text_of(construct, texts).tokens
  }
}

pub fn text_of(construct: Size, texts: [Shortest?]) -> Shortest {
  texts[construct] else panic("only rules that can be finished are used")
}

fn measure(grammar: Numbered, rule: Size, texts: [Shortest?]) -> Shortest {
  var total = Shortest { rule, tokens: 0, tree_size: 1 }
  for part in grammar.productions[rule].body {
    total.tokens += fewest_tokens(part, texts)
    total.tree_size += if part is :construct(inner) { text_of(inner, texts).tree_size } else { 1 }
  }

  total
}

fn is_shorter(a: Shortest, b: Shortest) -> Bool {
  (a.tokens, a.tree_size, a.rule) < (b.tokens, b.tree_size, b.rule)
}

fn is_closer(a: (Size, Context), b: (Size, Context)) -> Bool { a.1.tokens < b.1.tokens }
