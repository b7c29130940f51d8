// Writes random rules in any of the ways that README.md allows, and reads them back.

import midparse { Rule }
import random { Rng }
import ./samples

const breaks: List<Text> = ["\n", "\r\n", "# s = 'a\" | t\n", " #\n\n"]
const gaps: List<Text> = breaks + [" ", "\t"]

fn pick(edit rng: Rng, choices: [Text]) -> Text { choices[rng.below(choices.size)] }

fn write(edit rng: Rng, rules: [Rule]) -> Text {
  var words = List<Text>()
  for at, rule in rules {
    is_alternative = at > 0 and rules[at - 1].name == rule.name and rng.chance(0.8)
    if is_alternative { words.push("|") } else { words.extend([rule.name, "="]) }
    for symbol in rule.body {
      words.push(match symbol {
        :token(name) => if rng.chance(0.5) { "'{name}'" } else { "\"{name}\"" }
        :construct(name) => name
      })
    }
  }

  var text = "", is_after_name = false
  for at, word in words {
    // A definition has to begin a line, and two names or two bars need something between them.
    is_name = word[0].is_letter()
    if at > 0 and words.get(at + 1) == "=" { text.add(pick(edit rng, breaks)) }
    needs_gap = (is_after_name and is_name) or (word == "|" and text.ends_with("|"))
    if needs_gap or rng.chance(0.5) { text.add(pick(edit rng, gaps)) }
    text.add(word)
    is_after_name = is_name
  }

  if rng.chance(0.5) { text + "# The last line has no end." } else { text }
}

test "rules are read back as they were, however they're laid out" (seed: u64) {
  var rng = random.new(seed)
  rules = samples.random_rules(edit rng, each(samples.Scale.all))
  expect midparse.read_rules(write(edit rng, rules)) == rules
}
