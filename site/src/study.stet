// The page's state: the table that she's working on.
import ./rules/dataset { Dataset }

pub data Source { name: Text, text: Text, dataset: Dataset }

pub var source: Source? = none

// Whether she has gone back to the first screen, to change the table or choose another.
pub var is_editing = false

// Fails, and changes nothing, if the text isn't a table.
pub fn open(name: Str, text: Str) {
  @source = Source { name, text, dataset: Dataset.read(text) }
  @is_editing = false
}

pub fn set_editing(is_wanted: Bool) { @is_editing = is_wanted }
