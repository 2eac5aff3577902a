// Her answers about blanks and about twins. Each is kept with the rows that it was about, and only
// gives its choice while there are no others, so she's asked again if there are. It isn't forgotten
// then, since she may undo what brought them.
import ./coding { are_small }
import ./dataset { Dataset }

// What to do with a row that's blank in a column that links rows.
pub type Blanks = drop | unrelated | alike

pub type BlanksAnswer {
  choice: Blanks,
  // For each column that the question named, whether each row was blank there.
  was_blank: Map<Size, List<Bool>>,
}

pub fn BlanksAnswer.new(choice: Blanks, columns: [Size], dataset: Dataset) -> BlanksAnswer {
  was_blank = Map.of(columns, at => (at, dataset.columns[at].codes.map(code => code is none)))
  BlanksAnswer { choice, was_blank }
}

pub fn BlanksAnswer.was_about(self, column: Size, row: Size) -> Bool {
  @was_blank.get(column)?.get(row) == true
}

// Returns none if one of these columns has a blank that she wasn't asked about.
pub fn BlanksAnswer.choice_for(self, columns: [Size], dataset: Dataset) -> Blanks? {
  proved require every at in columns { at < dataset.columns.size }
  spec is_known = every at in columns {
    every row, code in dataset.columns[at].codes { code is not none or @was_about(at, row) }
  }

  claim result == if is_known { some(@choice) } else { none }

  if columns.all(at => @covers(at, dataset.columns[at].codes)) { @choice } else { none }
}

fn BlanksAnswer.covers(self, column: Size, codes: [Size?]) -> Bool {
  claim result == every row, code in codes { code is not none or @was_about(column, row) }

  for row, code in codes {
    if code is none and not @was_about(column, row) { return false }
  }

  true
}

// The same answer after an edit. `origins` has the row that each row was before, unless it's new.
pub fn BlanksAnswer.moved(self, origins: [Size?]) -> BlanksAnswer {
  var was_blank = Map<Size, List<Bool>>()
  for column, _ in @was_blank {
    was_blank[column] = origins.map(origin => origin is some(row) and @was_about(column, row))
  }

  BlanksAnswer { choice: @choice, was_blank }
}

pub type TwinsAnswer {
  are_linked: Bool,
  // Each row's twin code at the time, or none if the row has come since.
  codes: List<Size?>,
}

pub fn TwinsAnswer.new(are_linked: Bool, dataset: Dataset) -> TwinsAnswer {
  TwinsAnswer { are_linked, codes: dataset.twin_codes }
}

fn TwinsAnswer.was_about(self, a: Size, b: Size) -> Bool {
  @codes.get(a) is some(some(code)) and @codes.get(b) == some(some(code))
}

// Whether each two rows that are twins now were twins when she was asked.
pub spec fn TwinsAnswer.knows_twins(self, codes: [Size?]) -> Bool {
  every a, code in codes {
    every b, other in codes {
      if a != b and code is not none and code == other { @was_about(a, b) }
    }
  }
}

// Whether twins are linked. Returns none if the table has some that she wasn't asked about.
pub fn TwinsAnswer.choice_for(self, dataset: Dataset) -> Bool? {
  claim result == if @knows_twins(dataset.twin_codes) { some(@are_linked) } else { none }

  if @covers(dataset.twin_codes) { @are_linked } else { none }
}

fn TwinsAnswer.covers(self, codes: [Size?]) -> Bool {
  proved require are_small(codes)
  claim result == @knows_twins(codes)

  var first_rows = List<Size?>.filled(codes.size, none)
  for row, maybe_code in codes {
    invariant every code, found in first_rows {
      if found is some(first) { first < row and codes[first] == code }
    }

    invariant every done in 0..row {
      if codes[done] is some(code) {
        first_rows.get(code) is some(some(first)) and (first == done or @was_about(first, done))
      }
    }

    code = maybe_code else continue
    if first_rows[code] is some(first) {
      if not @was_about(first, row) { return false }
    } else {
      first_rows[code] = row
    }
  }

  true
}

pub fn TwinsAnswer.moved(self, origins: [Size?]) -> TwinsAnswer {
  TwinsAnswer { are_linked: @are_linked, codes: origins.map(origin => try @codes.get(try origin)) }
}
