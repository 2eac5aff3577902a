// The download's column names. A program finds the split by name, so hers make way for the page's.
import ./balance { most_folds }
import ./dataset { Dataset }
import ./wording { list }

const split_names: List<Text> = ["split", "split_group", "drop_reason"]

// `fold_count` is 0 if the download has no folds.
pub fn download_header(dataset: Dataset, fold_count: Size) -> List<Text> {
  (names, reserved) = (dataset.names(), reserved_names(fold_count))
  names.map(name => name_in_download(name, names, reserved)) + fold_names(fold_count) + split_names
}

fn fold_names(count: Size) -> List<Text> { List.filled_by(count, at => "fold_{at + 1}") }

// Beside two folds, her own `fold_7` would pass for another.
fn reserved_names(fold_count: Size) -> List<Text> {
  if fold_count == 0 { split_names } else { fold_names(most_folds) + split_names }
}

fn name_in_download(name: Str, names: [Text], reserved: [Text]) -> Text {
  if not reserved.has(name) { return name }
  var free = "old_{name}"
  while names.has(free) { free = "old_{free}" }
  free
}

// Returns none if all of her columns keep their names.
pub fn describe_renames(dataset: Dataset, fold_count: Size) -> Text? {
  (names, reserved) = (dataset.names(), reserved_names(fold_count))
  changes = names
    .filter(name => reserved.has(name))
    .map(name => "your `{name}` is renamed `{name_in_download(name, names, reserved)}`")
  if changes.is_empty() { return none }
  "To make way for this split’s columns in the download, {list(changes)}."
}
