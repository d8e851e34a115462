// The stems that open feeds have. Each is given out with a ticket, which is what frees it.

internal type Stems {
  tickets: Map<Text, Size> = Map(),
  stems: Map<Size, Text> = Map(),
  last_ticket: Size = 0,
}
  // A stem is taken just while a ticket has it, and no two tickets have the same one.
  claim every stem, ticket in @tickets { @stems.get(ticket) == stem }
  claim every ticket, stem in @stems { @tickets.get(stem) == ticket and ticket <= @last_ticket }

internal fn Stems.new() -> Stems { Stems {} }

internal fn Stems.has(self, stem: Str) -> Bool { @tickets.has(stem) }

// Takes a stem that's free, and returns its ticket.
internal fn Stems.add(edit self, stem: Str) -> Size {
  proved require not @has(stem)

  claim @tickets.get(stem) == result and result > old @last_ticket
  claim every other, ticket in old @tickets { @tickets.get(other) == ticket }

  @last_ticket += 1
  @tickets[stem] = @last_ticket
  @stems[@last_ticket] = stem
  @last_ticket
}

// A ticket that has been used does nothing.
internal fn Stems.free(edit self, ticket: Size) {
  claim every stem, held in old @tickets {
    @tickets.get(stem) == if held == ticket { none } else { some(held) }
  }

  if @stems.swap_remove(ticket) is some(stem) { @tickets.swap_remove(stem) }
}
