part of book

spec fn is_piece_of(piece: Piece, ledger: Ledger, unit: Unit) -> Bool {
  piece.names.identities == ledger.names.identities and every layer: Int, day: DayNumber {
    amount_in(piece.days, layer, day, unit) == ledger.in_layer(layer, day)
  }
}

// Whether each of a piece's layers has the book's number for its identity, or has none yet.
spec fn are_numbers(numbers: [u32], piece: [Identity], book: [Identity]) -> Bool {
  numbers.size == piece.size and every layer, number in numbers {
    number == absent or (number < book.size and book[number] == piece[layer])
  }
}

spec fn Numbering.is_for(self, piece: [Identity], book: [Identity]) -> Bool {
  @from_book.size == book.size
    and @to_book.size == piece.size
    and every layer, number in @to_book { book[number] == piece[layer] }
}

spec fn Joining.is_valid(self) -> Bool {
  every numbering in @numberings { numbering.from_book.size == @sides.size }
}

spec fn source_in(numberings: [Numbering], piece: Int, layer: Int) -> Int {
  if 0 <= piece < numberings.size { numberings[piece].source(layer) } else { -1 }
}

// These say what one of the book's layers comes to, at each stage of the joining.
spec fn in_pieces(
  pieces: [Piece],
  numberings: [Numbering],
  layer: Int,
  number: Int,
  unit: Unit,
  count: Int,
) -> Int {
  require count <= pieces.size
  decreases count

  if count <= 0 { return 0 }
  in_pieces(pieces, numberings, layer, number, unit, count - 1)
    + amount_in(pieces[count - 1].days, source_in(numberings, count - 1, layer), number, unit)
}

spec fn Part.amount(self, numberings: [Numbering], layer: Int, unit: Unit) -> Int {
  @day.amount(source_in(numberings, @piece, layer), unit)
}

spec fn on_date(days: [Part], numberings: [Numbering], layer: Int, number: Int, unit: Unit) -> Int {
  days.sum(part => if part.day.number == number { part.amount(numberings, layer, unit) } else { 0 })
}

spec fn in_days(days: [Part], numberings: [Numbering], layer: Int, unit: Unit) -> Int {
  days.sum(part => part.amount(numberings, layer, unit))
}

spec fn in_parts(
  parts: [Parts],
  numberings: [Numbering],
  layer: Int,
  number: Int,
  unit: Unit,
) -> Int {
  parts.sum(each => if each.number == number {
    in_days(each.days, numberings, layer, unit)
  } else {
    0
  })
}

spec fn is_sheet_of(sheet: Sheet, parts: Parts, joining: Joining) -> Bool {
  sheet.day == parts.number - joining.period.first
    and sheet.has_layers(joining.sides.size)
    and every layer: Int {
      sheet.of_layer(layer, joining.unit)
        == in_days(parts.days, joining.numberings, layer, joining.unit)
    }
}

spec fn are_sheets_of(sheets: [Sheet], parts: [Parts], joining: Joining) -> Bool {
  sheets.size == parts.size and every at, sheet in sheets { is_sheet_of(sheet, parts[at], joining) }
}

spec fn count_at(counts: [u64], layer: Int) -> Int {
  if 0 <= layer < counts.size { counts[layer] } else { 0 }
}

spec fn are_counts(counts: [u64], sheets: [Sheet]) -> Bool {
  every layer: Int {
    count_at(counts, layer) == sheets.sum(sheet => cell_of(layer, sheet.cells))
  }
}

spec fn DayBatch.is_joined(self, parts: [Parts], joining: Joining) -> Bool {
  are_sheets_of(@sheets, parts, joining) and are_counts(@counts, @sheets)
}

spec fn parts_in(batches: [DayBatch], count: Int) -> [Parts] {
  require count <= batches.size
  decreases count

  if count <= 0 { [] } else { parts_in(batches, count - 1) + batches[count - 1].parts }
}

proof fn sheets_join(
  sheets: [Sheet],
  parts: [Parts],
  more: [Sheet],
  later: [Parts],
  joining: Joining,
) {
  require are_sheets_of(sheets, parts, joining), are_sheets_of(more, later, joining)
  claim are_sheets_of(sheets + more, parts + later, joining)
}

proof fn cells_and_entries(sheets: [Sheet], layer: Int, unit: Unit) {
  claim total_in(sheets, layer, unit)
    == sheets.sum(sheet => cell_of(layer, sheet.cells)) * unit.size
      + sheets.sum(sheet => in_entries(sheet.entries, layer))
  decreases sheets.size

  if sheets.size > 0 { cells_and_entries(sheets[..sheets.size - 1], layer, unit) }
}

proof fn sheets_are_parts(
  sheets: [Sheet],
  parts: [Parts],
  numberings: [Numbering],
  period: Period,
  unit: Unit,
  layer: Int,
  day: Int,
  count: Int,
) {
  require 0 <= count <= sheets.size, sheets.size == parts.size
  require every at, sheet in sheets {
    sheet.day == parts[at].number - period.first
      and sheet.of_layer(layer, unit) == in_days(parts[at].days, numberings, layer, unit)
  }

  claim on_day(sheets[..count], layer, day - period.first, unit)
    == in_parts(parts[..count], numberings, layer, day, unit)
  decreases count

  if count > 0 {
    sheets_are_parts(sheets, parts, numberings, period, unit, layer, day, count - 1)
  }
}

proof fn same_layer(numbering: Numbering, piece: [Identity], book: Names, identity: Identity) {
  require numbering.is_for(piece, book.identities)
  claim numbering.source(layer_of(book.identities, identity)) == layer_of(piece, identity)
}

// `pieces` is `whole`, but for the names that have been taken from it.
proof fn pieces_are_ledgers(
  ledgers: [Ledger],
  whole: [Piece],
  pieces: [Piece],
  numberings: [Numbering],
  book: Names,
  unit: Unit,
) {
  require whole.size == ledgers.size, pieces.size == ledgers.size, numberings.size == ledgers.size
  require every at, piece in whole {
    is_piece_of(piece, ledgers[at], unit)
      and pieces[at].days == piece.days
      and numberings[at].is_for(piece.names.identities, book.identities)
  }

  claim every identity: Identity, day: DayNumber {
    ledgers.sum(each => each.amount(identity, day))
      == in_pieces(pieces, numberings, layer_of(book.identities, identity), day, unit, pieces.size)
  } by {
    prove every at, ledger in ledgers {
      ledger.amount(identity, day) == amount_in(
        pieces[at].days,
        source_in(numberings, at, layer_of(book.identities, identity)),
        day,
        unit,
      )
    } by {
      same_layer(numberings[at], whole[at].names.identities, book, identity)
    }
  }
}
