// Keeps many answers under a large grammar, and looks at how much memory the program has taken.

import midparse { Graded, Grammar }
import unix { Machine, Process }

const megabyte = 1_000_000

data WrongAnswer { title: Text }
data TooLarge { title: Text, megabytes: Int }

// The system's figure for the peak won't do, since it includes the program that started this one.
fn memory_in_use() -> Int {
  :ok(own) = Machine.process(Process.pid()) else panic("this process is running")
  own.memory else panic("the system reports a process's memory")
}

fn check_memory(title: Str, limit: Int) {
  used = memory_in_use()
  if used >= limit { fail TooLarge { title, megabytes: used / megabyte } }
}

// The grammar is gone by the time that this returns.
fn search_results() -> List<Graded> {
  words = List.filled_by(20_000, k => "'w{k}'").join(" | ")
  grammar = Grammar.from_text("s = w | s w\nw = {words}")
  var kept = List<Graded>()
  for k in 0..500 {
    :accepted(found) = grammar.parse_graded(["w{k}", "w7"]) else fail WrongAnswer { title: "w{k}" }
    kept.push(found)
    check_memory("{kept.size} search results", 100 * megabyte)
  }

  kept
}

fn main() {
  kept = search_results()
  is_right = "{kept[3]}" == `s?(s?(w("w3")) w("w7"))`
    and kept[3].rival(0) is some(rival)
    and rival.reading.prefix.size == 1
    and rival.reading.suffix.is_empty()
  if not is_right { fail WrongAnswer { title: "after the grammar is gone" } }

  check_memory("the whole program", 100 * megabyte)
  Console.print("{kept.size} search results in {memory_in_use() / megabyte} MB")
}
