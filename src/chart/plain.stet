// Fills a plain chart, which decides whether a fragment is accepted.
//
// The claims here show that the chart is closed, as closure.stet defines that, so a rejection is
// never wrong. They say nothing of costs or links.

part of chart

pub type Filled = accepted(Chart) | rejected(Size)

// Returns the chart, or the index of the first token that no surroundings could explain. That's
// the fragment's size if every token could be explained, but the document can't end after them.
pub fn fill(tables: Tables, tokens: [Str], placement: Placement) -> Filled {
  spec numbers = tables.grammar.numbers_of(tokens)

  claim match result {
    :accepted(chart) => chart.frame.placement == placement
    :rejected(at) => at < tokens.size or (at == tokens.size and placement.ends_document)
  }

  claim if result is :rejected(at) and tables.misses_nothing() {
    if at < tokens.size {
      tables.grammar.is_never_at(numbers[..at + 1], placement.without_end())
    } else {
      tables.grammar.is_never_at(numbers, placement)
    }
  }

  var filler = Filler.new(tables, placement, Layout.plain(tokens.size))
  for at, token in tokens {
    invariant filler.past.size == at and filler.costly.size == 0
    invariant closure.is_closed(tables, filler.past, numbers, placement.starts_document)
    invariant if at == 0 {
      filler.is_new()
    } else {
      filler.position == at - 1
        and filler.can_scan(tables, filler.past[at - 1].items, numbers[at - 1])
    }

    filler.next_token = tables.grammar.token_numbers.get(token)
    if at == 0 { filler.begin(tables) } else { filler.step(tables) }
    prove closure.is_full(tables, filler.past, filler.offered(), numbers, placement.starts_document)
    prove filler.can_scan(tables, filler.offered(), numbers[at])
    if filler.scanned.is_empty() {
      proof if tables.misses_nothing() {
        closure.stuck_is_in_no_document(
          tables,
          filler.chart.frame,
          filler.past,
          filler.offered(),
          numbers,
        )
      }

      return :rejected(at)
    }

    spec past = filler.past
    filler.end_position(tables)
    proof closure.one_more_column(tables, past, filler.past[at], numbers, placement.starts_document)
  }

  filler.step(tables)

  // A document can end here if the chart has a root. But the empty fragment has no nodes, and so
  // never has one. It's at the end of every document, so it only falls short of being a whole one.
  falls_short = if tokens.is_empty() {
    placement.starts_document and not tables.can_be_empty(tables.grammar.start)
  } else {
    filler.chart.roots.is_empty()
  }

  if placement.ends_document and falls_short {
    proof if tables.misses_nothing() {
      if tokens.is_empty() {
        closure.empty_is_no_document(tables)
      } else {
        closure.rootless_is_in_no_document(
          tables,
          filler.chart.frame,
          filler.past,
          filler.offered(),
          numbers,
        )
      }
    }

    return :rejected(tokens.size)
  }

  :accepted(take filler.chart)
}

// Adds the first position's items.
fn Filler.begin(edit self, tables: Tables) {
  proved require @is_new() and @is_followed_in_full() and @costly.size == 0
  claim @costly.size == 0 and @has_filed(tables, @chart.items.size)
  claim if @placement().starts_document {
    closure.has_predicted(tables, @offered(), tables.grammar.start, 0, @next_token)
      and @has_followed_all(tables)
  } else {
    closure.has_begun_everywhere(tables, @offered())
  }

  if @placement().starts_document {
    @predict(tables, tables.grammar.start)
    @close(tables)
  } else {
    @begin_everywhere(tables)
  }
}
