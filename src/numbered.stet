// A grammar's rules with numbers in place of names.

import ./rules { GrammarError, Rule }

pub type Part = token(Size) | construct(Size)
pub data Production { head: Size, body: List<Part> }

pub data Numbered {
  productions: List<Production>,  // One for each rule, in the same order.
  construct_names: List<Text>,
  token_names: List<Text>,
  token_numbers: Map<Text, Size>,
  start: Size,
}

pub fn Numbered.new(rules: [Rule], start: Str) -> Numbered fails GrammarError {
  var construct_numbers = Map<Text, Size>(), token_numbers = Map<Text, Size>()
  for rule in rules { _ = number_for(edit construct_numbers, rule.name) }

  var productions = List<Production>()
  for rule in rules {
    var body = List<Part>()
    for symbol in rule.body {
      body.push(match symbol {
        :token(name) => :token(number_for(edit token_numbers, name))
        :construct(name) => :construct(defined_number(construct_numbers, name))
      })
    }

    productions.push(Production { head: defined_number(construct_numbers, rule.name), body })
  }

  Numbered {
    productions,
    construct_names: construct_numbers.keys(),
    token_names: token_numbers.keys(),
    token_numbers,
    start: defined_number(construct_numbers, start),
  }
}

// Returns, for each construct, the rules whose bodies name it. A rule is listed once for each time.
pub fn Numbered.users(self) -> List<List<Size>> {
  var users = List.filled(@construct_names.size, List<Size>())
  for rule, production in @productions {
    for part in production.body {
      if part is :construct(construct) { users[construct].push(rule) }
    }
  }

  users
}

// Returns, for each construct, the rules that define it.
pub fn Numbered.definitions(self) -> List<List<Size>> {
  var definitions = List.filled(@construct_names.size, List<Size>())
  for rule, production in @productions { definitions[production.head].push(rule) }
  definitions
}

fn number_for(edit numbers: Map<Text, Size>, name: Str) -> Size {
  next = numbers.size
  numbers.get_or_insert(name, next)
}

fn defined_number(numbers: Map<Text, Size>, name: Str) -> Size {
  numbers.get(name) else fail GrammarError.undefined(name)
}
