import ./interview { visits }

test "the likeliest columns are offered first" {
  expect time_columns(Dataset.read(visits)) == [2, 1, 4]
  expect likely_outcome(Dataset.read("label,size\na,1\nb,2"), Answers {}) == 0
  expect likely_outcome(Dataset.read("kind,size\na,1\nb,2"), Answers {}) == 1
}
