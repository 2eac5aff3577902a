// The download's column names. A program finds the split by name, so hers make way for the page's.
import ./dataset { Dataset }
import ./wording { list }

const added_names: List<Text> = ["split", "split_group", "drop_reason"]

pub fn download_header(dataset: Dataset) -> List<Text> {
  names = dataset.names()
  names.map(name => name_in_download(name, names)) + added_names
}

fn name_in_download(name: Str, names: [Text]) -> Text {
  if not added_names.has(name) { return name }
  var free = "old_{name}"
  while names.has(free) { free = "old_{free}" }
  free
}

// Returns none if all of her columns keep their names.
pub fn describe_renames(dataset: Dataset) -> Text? {
  names = dataset.names()
  changes = names
    .filter(name => added_names.has(name))
    .map(name => "your `{name}` is renamed `{name_in_download(name, names)}`")
  if changes.is_empty() { return none }
  "To make way for this split’s columns in the download, {list(changes)}."
}
