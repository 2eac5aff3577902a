// Numbers the distinct values of a column, so that the rest of the page can compare small codes.

// Whether a list with a place for each row would also have one for each code.
pub spec fn are_small(codes: [Size?]) -> Bool {
  every code in codes {
    if code is some(at) { at < codes.size }
  }
}

// Rows have the same code exactly when they have the same key, and a row with no key has no code.
pub fn encode(keys: [Text?]) -> List<Size?> {
  claim result.size == keys.size
  claim every row, key in keys { (result[row] is none) == (key is none) }
  claim are_small(result)
  claim every a, key in keys {
    every b, other in keys { (result[a] == result[b]) == (key == other) }
  }

  var known = Map<Text, Size>(), codes = List<Size?>()
  for row, maybe_key in keys {
    invariant codes.size == row and known.size <= row
    invariant every _, code in known { code < known.size }
    invariant every a, code in known {
      every b, other in known {
        if code == other { a == b }
      }
    }

    invariant every done in 0..row {
      if keys[done] is some(key) {
        known.has(key) and codes[done] == known.get(key)
      } else {
        codes[done] is none
      }
    }

    if maybe_key is some(key) {
      next_code = known.size
      codes.push(known.get_or_insert(key, next_code))
    } else {
      codes.push(none)
    }
  }

  codes
}

// One of a column's distinct values.
pub data Value { first_row: Size, row_count: Size }

// Lists the values in the order of their codes, which `encode` gives out as it meets them.
pub fn tally(codes: [Size?]) -> List<Value> {
  claim every code in codes {
    if code is some(at) { at < result.size }
  }

  claim every at, value in result { value.row_count == codes.count(code => code == at) }

  var values = List<Value>()
  for row, maybe_code in codes {
    invariant every at, value in values {
      value.row_count == codes[..row].count(code => code == at)
    }

    invariant every done in codes[..row] {
      if done is some(at) { at < values.size }
    }

    code = maybe_code else continue
    if code == values.size { values.push(Value { first_row: row, row_count: 0 }) }
    values[code].row_count += 1
  }

  values
}

// Whether some two rows have the same code.
pub spec fn has_repeat(codes: [Size?]) -> Bool {
  any at: Size { codes.count(code => code == at) >= 2 }
}
