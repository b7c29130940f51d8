// A grammar's rules with numbers in place of names.

part proofs/numbered

import ./derivation
import ./placement { Placement }
import ./rules { GrammarError, Rule, Symbol }

pub type Part = token(Size) | construct(Size)
pub data Production { head: Size, body: List<Part> }

pub data Numbered {
  productions: List<Production>,  // One for each rule, in the same order.
  construct_names: List<Text>,
  token_names: List<Text>,
  construct_numbers: Map<Text, Size>,
  token_numbers: Map<Text, Size>,
  start: Size,
}

pub fn Numbered.new(rules: [Rule], start: Str) -> Numbered fails GrammarError {
  claim if succeeds { result.stands_for(rules, start) }
  claim if fails problem {
    problem is :undefined(name) and is_undefined(rules, start, name)
  }

  var construct_numbers = Map<Text, Size>(), token_numbers = Map<Text, Size>()
  for done, rule in rules {
    invariant every earlier in 0..done { construct_numbers.has(rules[earlier].name) }

    _ = number_for(edit construct_numbers, rule.name)
  }

  var productions = List<Production>()
  for done, rule in rules {
    invariant productions.size == done
    invariant every i in 0..done {
      is_rule(construct_numbers, token_numbers, productions[i], rules[i])
    }

    var body = List<Part>()
    for at, symbol in rule.body {
      invariant are_symbols(construct_numbers, token_numbers, body, rule.body[..at])
      invariant every i in 0..done {
        is_rule(construct_numbers, token_numbers, productions[i], rules[i])
      }

      body.push(match symbol {
        :token(name) => :token(number_for(edit token_numbers, name))
        :construct(name) => :construct(defined_number(construct_numbers, name))
      })
    }

    productions.push(Production { head: defined_number(construct_numbers, rule.name), body })
  }

  Numbered {
    productions,
    construct_names: construct_numbers.keys(),
    token_names: token_numbers.keys(),
    start: defined_number(construct_numbers, start),
    construct_numbers,
    token_numbers,
  }
}

// Returns, for each construct, the rules whose bodies name it. A rule is listed once for each time.
pub fn Numbered.users(self) -> List<List<Size>> {
  claim @lists_users(result, @productions.size)

  var users = List.filled(@construct_names.size, List<Size>())
  for rule, production in @productions {
    for at, part in production.body {
      invariant every construct, listed in users {
        listed.count_of(rule) == production.body[..at].count_of(:construct(construct))
      }

      invariant every construct, listed in users {
        every other in 0..rule {
          listed.count_of(other) == @productions[other].body.count_of(:construct(construct))
        }
      }

      invariant every listed in users {
        every other in listed { other <= rule }
      }

      if part is :construct(construct) { users[construct].push(rule) }
    }
  }

  users
}

// The lists have the first `count` rules, once for each time that they name the construct.
pub spec fn Numbered.lists_users(self, users: [List<Size>], count: Int) -> Bool {
  users.size == @construct_names.size
    and count <= @productions.size
    and (every listed in users {
      every rule in listed { rule < count }
    })
    and every construct, listed in users {
      every rule in 0..count {
        listed.count_of(rule) == @productions[rule].body.count_of(:construct(construct))
      }
    }
}

// Returns, for each construct, the rules that define it.
pub fn Numbered.definitions(self) -> List<List<Size>> {
  claim every rule, production in @productions {
    production.head < result.size and result[production.head].has(rule)
  }

  var definitions = List.filled(@construct_names.size, List<Size>())
  for rule, production in @productions { definitions[production.head].push(rule) }
  definitions
}

fn number_for(edit numbers: Map<Text, Size>, name: Str) -> Size {
  claim numbers.get(name) == result
  claim every known, number in old numbers { numbers.get(known) == number }

  next = numbers.size
  numbers.get_or_insert(name, next)
}

fn defined_number(numbers: Map<Text, Size>, name: Str) -> Size {
  numbers.get(name) else fail GrammarError.undefined(name)
}

// The grammar uses this construct, and has no rule for it.
pub spec fn is_undefined(rules: [Rule], start: Text, name: Text) -> Bool {
  (name == start or any rule in rules { rule.body.has(:construct(name)) })
    and every rule in rules { rule.name != name }
}

// These are the same rules, and each name has one number wherever it's used.
pub spec fn Numbered.stands_for(self, rules: [Rule], start: Text) -> Bool {
  @construct_numbers.get(start) == @start
    and @productions.size == rules.size
    and every i, rule in rules {
      is_rule(@construct_numbers, @token_numbers, @productions[i], rule)
    }
}

type Numbers = Map<Text, Size>

spec fn is_rule(constructs: Numbers, tokens: Numbers, production: Production, rule: Rule) -> Bool {
  constructs.get(rule.name) == production.head
    and are_symbols(constructs, tokens, production.body, rule.body)
}

spec fn are_symbols(
  constructs: Numbers,
  tokens: Numbers,
  parts: [Part],
  symbols: [Symbol],
) -> Bool {
  parts.size == symbols.size and every i, symbol in symbols {
    match symbol {
      :token(name) => parts[i] is :token(number) and tokens.get(name) == number
      :construct(name) => parts[i] is :construct(number) and constructs.get(name) == number
    }
  }
}

// A token that the grammar doesn't have is none.
pub spec fn Numbered.numbers_of(self, tokens: [Text]) -> [Size?] {
  tokens.map(token => @token_numbers.get(token))
}

// This is `derivation.derives`, with numbers in place of names.
pub spec fn Numbered.derives(self, parts: [Part], steps: [Size], tokens: [Size?]) -> Bool {
  decreases (steps.size, parts.size)

  if parts.size == 0 { return steps.size == 0 and tokens.size == 0 }
  match parts[0] {
    :token(token) =>
      tokens.size > 0 and tokens[0] == token and @derives(parts[1..], steps, tokens[1..])
    :construct(construct) => steps.size > 0
      and steps[0] < @productions.size
      and @productions[steps[0]].head == construct
      and @derives(@productions[steps[0]].body + parts[1..], steps[1..], tokens)
  }
}

// Every document has the empty fragment somewhere, so this rules them all out.
pub spec fn Numbered.has_no_documents(self) -> Bool { @is_never_at([], Placement {}) }

// No document has these tokens with this placement.
pub spec fn Numbered.is_never_at(self, tokens: [Size?], placement: Placement) -> Bool {
  every around: Surroundings { not @has_around(tokens, around, placement) }
}

pub spec fn Numbered.has_around(
  self,
  tokens: [Size?],
  around: Surroundings,
  placement: Placement,
) -> Bool {
  placement.leaves_room(around.prefix.size, around.suffix.size)
    and @derives([:construct(@start)], around.steps, around.prefix + tokens + around.suffix)
}

pub spec data Surroundings { prefix: List<Size?>, suffix: List<Size?>, steps: List<Size> }

// If no text can follow the first `count` tokens, then the rest of them can't.
pub proof fn longer_is_never_at(
  grammar: Numbered,
  tokens: [Size?],
  count: Int,
  placement: Placement,
) {
  require 0 <= count <= tokens.size, grammar.is_never_at(tokens[..count], placement.without_end())
  claim grammar.is_never_at(tokens, placement)

  prove every around: Surroundings { not grammar.has_around(tokens, around, placement) } by {
    longer = Surroundings { ..around, suffix: tokens[count..] + around.suffix }
    prove not grammar.has_around(tokens[..count], longer, placement.without_end())
    prove around.prefix + tokens + around.suffix == longer.prefix + tokens[..count] + longer.suffix
  }
}

// Numbering a grammar loses none of its documents. So if no numbered document has the tokens with
// this placement, no document does.
pub proof fn is_no_piece(
  grammar: Numbered,
  rules: [Rule],
  start: Text,
  tokens: [Text],
  placement: Placement,
) {
  require grammar.stands_for(rules, start),
    grammar.is_never_at(grammar.numbers_of(tokens), placement)
  claim not derivation.is_piece(rules, start, tokens, placement)

  prove every prefix: List<Text> {
    every suffix: List<Text> {
      every steps: List<Size> {
        if placement.leaves_room(prefix.size, suffix.size) {
          not derivation.derives(rules, [:construct(start)], steps, prefix + tokens + suffix)
        }
      }
    }
  } by {
    has_no_derivation(grammar, rules, start, steps, prefix, tokens, suffix, placement)
  }
}
