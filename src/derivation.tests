import ./notation

fn check(steps: List<Size>, text: Str) -> Bool {
  rules = notation.read_rules("s = '(' s ')' t | 'x'\nt = | 'x'") catch _ { panic("bad rules") }
  is_derivation(rules, "s", steps, text.words().map(word => Text(word)))
}

test check {
  [1], "x"             => true
  [0, 1, 2], "( x )"   => true
  [0, 1, 3], "( x ) x" => true
  [0, 3, 1], "( x ) x" => false  // The rules are for the wrong constructs.
  [3], "x"             => false  // It doesn't begin at the start symbol.
  [0, 1], "( x )"      => false  // A step is missing.
  [1, 2], "x"          => false  // A step is left over.
  [4], "x"             => false  // There's no such rule.
  [0, 1, 2], "( x"     => false
  [0, 1, 2], "( x ) x" => false
  [0, 1, 2], ") x ("   => false
  [], ""               => false
}
