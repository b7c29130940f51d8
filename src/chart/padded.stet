// Fills a padded chart, which grades and rivals are found in. layout.stet shows its wildcards.
// Nothing gets past one that's beyond the document's start or end.

part of chart

// Returns the padded chart of a fragment that's acceptable and isn't empty.
pub fn fill_padded(tables: Tables, tokens: [Str], placement: Placement, ban: Ban? = none) -> Chart {
  claim result.frame.placement == placement

  padded = Layout.padded(tokens.size)
  var filler = Filler { ..Filler.new(tables, placement, padded), ban }
  filler.chart.item_starts.push(0)
  if not placement.starts_document { filler.begin_everywhere(tables) }
  while filler.position < padded.last {
    filler.end_position(tables)
    filler.chart.item_starts.push(filler.chart.items.size)

    // This is the token after the position that the step leads to.
    filler.next_token = if tokens.get(filler.position + 1 - padded.start) is some(token) {
      tables.grammar.token_numbers.get(token)
    } else {
      none
    }

    filler.step(tables)
  }

  take filler.chart
}

fn Filler.is_before_wildcard(self) -> Bool {
  Layout { start, end, .. } = @chart.layout
  @chart.layout.is_padded()
    and (@position < start or (@position == end and not @placement().ends_document))
}

// Returns whether a padded chart has a use for this match of a rule.
fn Filler.admit(edit self, stretch: Stretch, rule: Size) -> Bool {
  if @ban is some(ban) and ban.applies_to(stretch, rule) { return false }

  // A wildcard can conclude thousands of a construct's rules, and the first is the cheapest.
  @concluded.add((stretch.construct, stretch.origin))
}
