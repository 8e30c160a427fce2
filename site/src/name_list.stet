// Reads what the host has typed in the form for new guests.
import ./rules/party { looks_blank }

// The names in a list that's separated by commas or lines.
pub fn names_in(list: Str) -> List<Text> {
  list.replace("\n", ",")
    .split(',')
    .list()
    .filter(name => not looks_blank(name))
    .map(name => "{name}")
}

// Whether a list of guests is really a sheet. A tab that's only beside a name doesn't make it one.
pub fn is_sheet(list: Str) -> Bool {
  names_in(list).any(name => name.split('\t').list().count(word => not looks_blank(word)) > 1)
}
