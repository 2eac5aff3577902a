// Says which rows her answers link, and makes links that join just those.
import ./answers { Answers }
import ./coding { encode }
import ./column { Column }
import ./dataset { Dataset }
import ./groups { Link, shares_code }
import ./pairs { Pair, has_dates, is_in_question, is_same_value, linking_pairs }
import ./row_answers { Blanks }

// Whether two rows match in a column. Two blanks only do if she treats blank as one value.
spec fn match_in(column: Column, a: Int, b: Int, blanks: Blanks?) -> Bool {
  column.codes[a] == column.codes[b] and (column.codes[a] is not none or blanks == :alike)
}

spec fn is_linked_within(a: Int, b: Int, dataset: Dataset, answers: Answers) -> Bool {
  any at, column in dataset.columns {
    answers.links_by(at) and match_in(column, a, b, answers.blanks_in(dataset))
  }
}

// Whether one of two rows has in `first` what the other has in `second`.
spec fn match_across(first: Column, second: Column, a: Int, b: Int, blanks: Blanks?) -> Bool {
  has_blanks = (first.codes[a] is none and second.codes[b] is none)
    or (first.codes[b] is none and second.codes[a] is none)
  is_same_value(first, a, second, b)
    or is_same_value(first, b, second, a)
    or (has_blanks and blanks == :alike)
}

spec fn is_linked_across(a: Int, b: Int, dataset: Dataset, answers: Answers) -> Bool {
  any pair: Pair {
    is_in_question(pair, dataset, answers)
      and answers.name_the_same.get(pair) == true
      and match_across(
        dataset.columns[pair.first],
        dataset.columns[pair.second],
        a,
        b,
        answers.blanks_in(dataset),
      )
  }
}

// Whether her answers link two rows directly.
pub spec fn are_linked(a: Int, b: Int, dataset: Dataset, answers: Answers) -> Bool {
  are_twins = dataset.twin_codes[a] is not none and dataset.twin_codes[a] == dataset.twin_codes[b]
  is_linked_within(a, b, dataset, answers)
    or is_linked_across(a, b, dataset, answers)
    or (are_twins and answers.links_twins_in(dataset) == true)
}

spec fn joins(links: [Link], a: Int, b: Int) -> Bool {
  any link in links { shares_code(link, a, b) }
}

// Whether these links join all the rows that her answers do, and no others.
pub spec fn are_her_links(links: [Link], dataset: Dataset, answers: Answers) -> Bool {
  every a in 0..dataset.row_count() {
    every b in 0..dataset.row_count() { joins(links, a, b) == are_linked(a, b, dataset, answers) }
  }
}

pub fn links_of(dataset: Dataset, answers: Answers) -> List<Link> {
  claim every link in result { link.codes.size == dataset.row_count() }
  claim are_her_links(result, dataset, answers)

  var links = column_links(dataset, answers) + pair_links(dataset, answers)
  if answers.links_twins_in(dataset) == true {
    links.push(Link { cause: :twins, codes: dataset.twin_codes })
  }

  links
}

fn column_links(dataset: Dataset, answers: Answers) -> List<Link> {
  claim every link in result { link.codes.size == dataset.row_count() }
  claim every a in 0..dataset.row_count() {
    every b in 0..dataset.row_count() {
      joins(result, a, b) == is_linked_within(a, b, dataset, answers)
    }
  }

  blanks = answers.blanks_in(dataset)
  var links = List<Link>()
  for at, column in dataset.columns {
    invariant every a in 0..dataset.row_count() {
      every b in 0..dataset.row_count() {
        joins(links, a, b) == any done in 0..at {
          answers.links_by(Size(done)) and match_in(dataset.columns[done], a, b, blanks)
        }
      }
    }

    if answers.links_by(at) { links.push(link_for(at, column, blanks)) }
  }

  links
}

fn link_for(at: Size, column: Column, blanks: Blanks?) -> Link {
  claim result.codes.size == column.codes.size
  claim every a in 0..column.codes.size {
    every b in 0..column.codes.size { shares_code(result, a, b) == match_in(column, a, b, blanks) }
  }

  code_for_blanks: Size? = if blanks == :alike { column.values.size } else { none }
  Link {
    cause: :column(at),
    codes: column.codes.map(code => if code is none { code_for_blanks } else { code }),
  }
}

// These also join rows that match within either column, which that column's own link does anyway.
fn pair_links(dataset: Dataset, answers: Answers) -> List<Link> {
  claim every link in result { link.codes.size == dataset.row_count() }
  claim every a in 0..dataset.row_count() {
    every b in 0..dataset.row_count() {
      if is_linked_across(a, b, dataset, answers) { joins(result, a, b) }
    }
  }

  claim every a in 0..dataset.row_count() {
    every b in 0..dataset.row_count() {
      if joins(result, a, b) {
        is_linked_across(a, b, dataset, answers) or is_linked_within(a, b, dataset, answers)
      }
    }
  }

  (pairs, blanks) = (linking_pairs(dataset, answers), answers.blanks_in(dataset))
  var links = List<Link>()
  for at, pair in pairs {
    invariant every done in pairs[..at] {
      every a in 0..dataset.row_count() {
        every b in 0..dataset.row_count() {
          if match_across(dataset.columns[done.first], dataset.columns[done.second], a, b, blanks) {
            joins(links, a, b)
          }
        }
      }
    }

    (first, second) = (dataset.columns[pair.first], dataset.columns[pair.second])
    links.append(links_across(pair, first, second, blanks))
  }

  links
}

fn links_across(pair: Pair, first: Column, second: Column, blanks: Blanks?) -> List<Link> {
  proved require first.cells.size == second.cells.size
  claim every link in result { link.codes.size == first.cells.size }
  claim every a in 0..first.cells.size {
    every b in 0..first.cells.size {
      joins(result, a, b)
        == (match_across(first, second, a, b, blanks)
          or match_in(first, a, b, blanks)
          or match_in(second, a, b, blanks))
    }
  }

  by_key = link_across(pair, first.keys, second.keys, blanks)
  if not has_dates(first, second) { return [by_key] }
  [by_key, link_across(pair, first.spellings, second.spellings, blanks)]
}

// Numbers two columns' keys together, so that a value has the same code in both.
fn link_across(pair: Pair, first: [Text?], second: [Text?], blanks: Blanks?) -> Link {
  proved require first.size == second.size
  claim result.codes.size == first.size
  claim every a in 0..first.size {
    every b in 0..first.size {
      shares_code(result, a, b)
        == (((first[a] is not none or blanks == :alike)
            and (first[a] == first[b] or first[a] == second[b]))
          or ((second[a] is not none or blanks == :alike)
            and (second[a] == first[b] or second[a] == second[b])))
    }
  }

  code_for_blanks: Size? = if blanks == :alike { 0 } else { none }
  codes: List<Size?> = encode(first + second)
    .map(code => if code is some(known) { known + 1 } else { code_for_blanks })
  Link { cause: :pair(pair), codes: codes[..first.size], second_codes: codes[first.size..] }
}
