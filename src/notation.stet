// Reads rules from text such as this:
//
//     list  = "[" items "]" | "[" "]"   # A comment runs to the end of its line.
//     items = "x" | items "," "x"
//
// A definition runs until the next `name =`. That name has to begin its line, and two bars can't
// touch, since otherwise a token that lost its quotes would silently give other rules.

import scan
import ./rules { Rule, Symbol }

const name_bytes = ascii_set_where(c => c is 'a'..='z' | 'A'..='Z' | '0'..='9' | '_' | '-')

const touching_bars =
  `two bars can't touch: a token needs quotes, as in "||", and an empty rule is | |`

const definition_in_line =
  `a definition must begin its line: if the = is a token, it needs quotes, as in "="`

// Returns a rule for each alternative, in the order that they're written.
pub fn read_rules(text: Str) -> List<Rule> fails scan.ParseError {
  if not text.has('\r') { return read_lines(text) }

  // A Scanner only ends a line at LF. The text keeps its size, so an error's offset is still right.
  read_lines(text.replace("\r\n", " \n").replace("\r", "\n"))
}

fn read_lines(text: Str) -> List<Rule> fails scan.ParseError {
  var input = scan.new(text, scan.Comments { line: "#" }), rules = List<Rule>()
  var rule = Rule { name: input.eat_word(name_bytes), body: [] }
  if rule.name.is_empty() { fail input.error("expected the name of a construct") }
  input.expect_token("=")

  while input.skip_to_token() is some(next) {
    decreases input.remaining()

    start = input.offset()
    if next == '"' {
      rule.body.push(read_token(edit input, "\""))
    } else if next == '\'' {
      rule.body.push(read_token(edit input, "'"))
    } else if input.eat("|") {
      if input.peek_byte() == '|' { fail input.error_at(start, touching_bars) }
      rules.push(Rule { name: rule.name, body: replace(edit rule.body, []) })
    } else {
      name = input.eat_while(name_bytes)
      if name.is_empty() { fail input.error("expected a name, a quoted token or |") }
      if input.eat_token("=") {
        if not begins_line(text, start) { fail input.error_at(start, definition_in_line) }
        rules.push(replace(edit rule, Rule { name, body: [] }))
      } else {
        rule.body.push(:construct(name))
      }
    }
  }

  rules.push(rule)
  rules
}

fn begins_line(text: Str, at: Size) -> Bool {
  (before, last_line) = text[..at].cut_last('\n')
  (last_line else before).is_blank()
}

fn read_token(edit input: scan.Scanner, quote: Str) -> Symbol {
  start = input.offset()
  input.expect_token(quote)
  name = input.eat_until_text(quote)

  // A token that spans lines is nearly always a lost quote, which would swallow the next rules.
  if name.has('\n') or not input.eat(quote) {
    fail input.error_at(start, "this quote isn't closed on its line")
  }

  // People write "" to mean no tokens, and as a token it would silently never match.
  if name.is_empty() {
    fail input.error_at(start, "a token can't be empty: to match nothing, write nothing")
  }

  :token(name)
}
