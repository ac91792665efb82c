// The keys' names, for reading a lock's list.
import sorted { SortedMap }
import ./grammar
import ./names

pub type Roster {
  pub readonly key_names: List<Text>,
  indexes: Map<Text, Size>,
  // These are in order, so that a long list needn't try each name at every `#`.
  outlines: SortedMap<Text, ()>,
}
  claim are_indexes_of(@indexes, @key_names)
  claim are_outlines_of(@outlines, @key_names)

spec fn are_indexes_of(indexes: Map<Text, Size>, key_names: [Text]) -> Bool {
  every identity, index in indexes {
    index < key_names.size and grammar.identity_of(key_names[index]) == identity
  }
}

spec fn are_outlines_of(outlines: SortedMap<Text, ()>, key_names: [Text]) -> Bool {
  outlines.is_valid()
    and (every entry in outlines.entries() {
      any name in key_names { grammar.outline_of(name) == entry.key }
    })
    and every name in key_names {
      any entry in outlines.entries() { grammar.outline_of(name) == entry.key }
    }
}

pub fn Roster.of(key_names: List<Text>) -> Roster {
  claim result.key_names == key_names

  var indexes = Map<Text, Size>(), outlines = SortedMap.new<Text, ()>()
  for index, name in key_names {
    indexes[names.identity(name)] = index
    _ = outlines.put(names.outline(name), ())
  }

  Roster { key_names, indexes, outlines }
}

// The place in `key_names` of the key that has this name.
pub fn Roster.find(self, name: Str) -> Size? {
  claim if result is some(index) { @is_named(index, name) }

  @indexes.get(names.identity(name))
}

pub spec fn Roster.is_named(self, index: Size, name: Str) -> Bool {
  index < @key_names.size
    and grammar.identity_of(name) is some(identity)
    and grammar.identity_of(@key_names[index]) == identity
}

pub fn Roster.has_name_beginning(self, text: Str) -> Bool {
  claim result == grammar.begins_a_name(text, @key_names)

  start = names.outline(text)
  proof prefix_finds_entries(@outlines.entries(), start)
  var found = sorted.with_prefix(@outlines.iter(), start)
  found.next() is not none
}

proof fn prefix_finds_entries(entries: [sorted.Entry<Text, ()>], start: Str) {
  claim (sorted.entries_with_prefix(entries, start).size > 0)
    == any entry in entries { entry.key.starts_with(start) }

  if entries.size > 0 { prefix_finds_entries(entries[1..], start) }
}
