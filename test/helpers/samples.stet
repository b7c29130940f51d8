// Placements and grammars for the tests and the scripts. A script can't import a .tests file.

import midparse { Placement }

pub const anywhere = Placement {}
pub const at_start = Placement { starts_document: true }
pub const at_end = Placement { ends_document: true }
pub const whole = Placement { starts_document: true, ends_document: true }

const json_without_items = """
  value   = "string" | "number" | object | array
  object  = "\{" "}" | "\{" members "}"
  members = member | members "," member
  member  = "string" ":" value
  array   = "[" "]" | "[" items "]"
  """

// These are both JSON. They differ in the side on which an array's items recurse.
pub const left_json: Text = json_without_items + "\nitems = value | items ',' value"
pub const right_json: Text = json_without_items + "\nitems = value | value ',' items"

pub const right_list = "s = '[' l ']'\nl = 'x' | 'x' ',' l"

// This has a list that recurses in each way.
pub const lists = """
  value    = "n" | "[" right "]" | "(" left ")" | "<" indirect ">"
  right    = value | value "," right
  left     = value | left ";" value
  indirect = value rest
  rest     = | indirect
  """

pub const sums = """
  sum  = term | sum "+" term
  term = "n" | "(" sum ")"
  """

pub const arithmetic = """
  sum     = sum "+" product | product
  product = product "*" factor | factor
  factor  = "n" | "(" sum ")"
  """

// This is unambiguous. It has long rules, empty ones, and lists that recurse on each side.
pub const language = """
  program    = | item program
  item       = visibility "fn" "name" "(" parameters ")" returns block | "use" path ";"
  visibility = | "pub"
  parameters = | parameter more
  more       = | "," parameter more
  parameter  = "name" ":" type
  returns    = | "->" type
  type       = path | "[" type "]"
  path       = "name" | path "::" "name"
  block      = "\{" statements "}"
  statements = | statement statements
  statement  = "let" "name" "=" sum ";" | "if" sum block otherwise
             | "for" "(" sum ";" sum ";" sum ")" block
  otherwise  = | "else" block
  sum        = power | sum "+" power
  power      = value | "-" value | value "^" power
  value      = "number" | "text" | path | "(" sum ")"
  """

// This has no lists, whose unseen items would give most long pieces other readings.
pub const brackets = """
  pair = "(" pair "," pair ")" | "[" pair ";" pair mark "]" | "<" pair ">" | "x" | "y" "z"
  mark = "!" nothing
  nothing =
  """
