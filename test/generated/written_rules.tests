// Writes random rules in any of the ways that README.md allows or refuses, and reads them back.

import midparse { NotationError, Rule, Symbol }
import random { Rng }
import ../helpers/samples { pick }

const breaks: List<Text> = ["\n", "\r\n", "\r", "# s = 'a\" || t\n", " #\n\n", "#\r\n", "#\r"]
const gaps: List<Text> = breaks + [" ", "\t"]

// `slips` has the offset of each name or bar that breaks a rule of the layout.
data Written { text: Text = "", slips: List<Size> = [] }

fn words_of(edit rng: Rng, rules: [Rule]) -> List<Text> {
  var words = List<Text>()
  for at, rule in rules {
    is_alternative = at > 0 and rules[at - 1].name == rule.name and rng.chance(0.8)
    if is_alternative { words.push("|") } else { words.extend([rule.name, "="]) }
    for symbol in rule.body {
      words.push(match symbol {
        :token(name) => if rng.chance(0.5) { "'{name}'" } else { "\"{name}\"" }
        :construct(name) => name
      })
    }
  }

  words
}

// `care` is the chance of minding a rule of the layout, each time that one applies.
fn write(edit rng: Rng, rules: [Rule], care: F64) -> Written {
  words = words_of(edit rng, rules)
  var out = Written {}
  for at, word in words {
    previous = words.get(at - 1) else ""
    is_definition = at > 0 and words.get(at + 1) == "="
    is_second_bar = previous == "|" and word == "|"

    var gap = ""
    if is_definition and rng.chance(care) { gap.add(pick(edit rng, breaks)) }
    needs_gap = (is_name(previous) and is_name(word)) or (is_second_bar and rng.chance(care))
    if needs_gap or rng.chance(0.5) { gap.add(pick(edit rng, gaps)) }

    if is_second_bar and gap.is_empty() { out.slips.push(out.text.size - 1) }
    out.text.add(gap)
    if is_definition and not gap.has('\n') and not gap.has('\r') { out.slips.push(out.text.size) }
    out.text.add(word)
  }

  if rng.chance(0.5) { out.text.add("# The last line has no end.") }
  out
}

fn is_name(word: Str) -> Bool { word.get(0) is some(first) and first.is_letter() }

fn refusal(text: Str) -> NotationError? {
  _ = midparse.read_rules(text) catch e { return e }
  none
}

test "rules are read back as they were, however they're laid out" (seed: u64) {
  var rng = random.new(seed)
  rules = samples.random_rules(edit rng, each(samples.Scale.all))
  expect midparse.read_rules(write(edit rng, rules, 1.0).text) == rules
}

test "a layout is refused just if it has a slip, and at the first" (seed: u64) {
  var rng = random.new(seed)
  rules = samples.random_rules(edit rng, each(samples.Scale.all))
  written = write(edit rng, rules, each(0.0, 0.8))
  match refusal(written.text) {
    some(error) => expect written.slips.first() == error.offset
    none => expect written.slips == [] and midparse.read_rules(written.text) == rules
  }
}

test "an operator that lost its quotes never gives a grammar" (seed: u64) {
  var rng = random.new(seed)
  var rules = samples.random_rules(edit rng, each(samples.Scale.all))
  operator: Text = each("=", "==", "<=", "+=", "|=", "||", "||=", "+")
  line = rng.below(rules.size)
  rules[line].body.insert(rng.below(rules[line].body.size + 1), Symbol.token(operator))

  text = rules.map(rule => "{rule}").join("\n")
  expect midparse.read_rules(text) == rules
  expect refusal(text.replace("\"{operator}\"", operator))?.line == line + 1
}
