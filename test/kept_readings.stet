// Keeps many answers under a large grammar, and looks at how much memory the program has taken.

import midparse { Graded, GradedOutcome, Grammar, Outcome, Placement }
import unix { Machine, Process }
import ./helpers/failures { TooLarge, WrongAnswer }

const megabyte = 1_000_000

// The system's figure for the peak won't do, since it includes the program that started this one.
fn memory_in_use() -> Int {
  :ok(own) = Machine.process(Process.pid()) else panic("this process is running")
  own.memory else panic("the system reports a process's memory")
}

fn check_memory(title: Str, limit: Int) {
  used = memory_in_use()
  if used >= limit { fail TooLarge { title, megabytes: used / megabyte } }
}

// The grammar is gone by the time that this returns.
fn search_results() -> List<Graded> {
  words = List.filled_by(20_000, k => "'w{k}'").join(" | ")
  grammar = Grammar.from_text("s = w | s w\nw = {words}")
  var kept = List<Graded>()
  for k in 0..500 {
    :accepted(found) = grammar.parse_graded(["w{k}", "w7"]) else fail WrongAnswer { title: "w{k}" }
    kept.push(found)
    check_memory("{kept.size} search results", 100 * megabyte)
  }

  kept
}

type Answer = plain(Outcome) | graded(GradedOutcome) | rival(Graded)

// Returns every kind of answer that there is about a fragment.
fn answers(grammar: Grammar, tokens: [Str], placement: Placement) -> List<Answer> {
  outcome = grammar.parse_graded(tokens, placement)
  var found: List<Answer> = [:plain(grammar.parse(tokens, placement)), :graded(outcome)]
  graded = match outcome {
    :accepted(whole) => whole
    :rejected(rejection) => rejection.before
  }

  if graded.grades.find(:guessed) is some(id) and graded.rival(id) is some(rival) {
    found.push(:rival(rival))
  }

  found
}

fn answers_for_each_placement(grammar: Grammar) -> List<Answer> {
  var found = List<Answer>()
  for fragment in ["w3 w7", "w3 w7 unknown", ""] {
    for starts_document in [false, true] {
      for ends_document in [false, true] {
        placement = Placement { starts_document, ends_document }
        found.append(answers(grammar, fragment.words().list(), placement))
      }
    }
  }

  found
}

// The grammar has many constructs, rules and tokens, and a long name for its start. So if one kind
// of answer held a word for each of those, or that name, then the later rounds would need 3 MB.
fn check_every_kind() {
  n = 10_000
  names = List.filled_by(n, k => "c{k}").join(" | ")
  words = List.filled_by(n, k => "c{k} = 'w{k}'").join("\n")
  start = "long".repeat(20_000)
  grammar = Grammar.from_text("{start} = s\ns = w | s w\nw = {names}\n{words}")

  // The first rounds let the heap grow to what a call needs while it works.
  var kept = List<Answer>()
  for _ in 0..2 { kept.append(answers_for_each_placement(grammar)) }

  limit = memory_in_use() + 2 * megabyte
  for _ in 0..10 {
    kept.append(answers_for_each_placement(grammar))
    check_memory("{kept.size} answers of every kind", limit)
  }

  if not kept.any(answer => answer is :rival(_)) { fail WrongAnswer { title: "no rivals" } }
}

fn main() {
  check_every_kind()

  kept = search_results()
  is_right = "{kept[3]}" == `s?(s?(w("w3")) w("w7"))`
    and kept[3].rival(0) is some(rival)
    and rival.reading.prefix.size == 1
    and rival.reading.suffix.is_empty()
  if not is_right { fail WrongAnswer { title: "after the grammar is gone" } }

  check_memory("the whole program", 100 * megabyte)
  Console.print("{kept.size} search results in {memory_in_use() / megabyte} MB")
}
