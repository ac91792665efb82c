// The keys' names, kept in order so that a long list needn't try each of them at every `#`.
import sorted { SortedMap }
import ./grammar
import ./names

pub type Roster { pub readonly key_names: List<Text>, outlines: SortedMap<Text, ()> }
  claim are_outlines_of(@outlines, @key_names)

spec fn are_outlines_of(outlines: SortedMap<Text, ()>, key_names: [Text]) -> Bool {
  outlines.is_valid()
    and (every entry in outlines.entries() {
      any name in key_names { grammar.outline_of(name) == entry.key }
    })
    and every name in key_names {
      any entry in outlines.entries() { grammar.outline_of(name) == entry.key }
    }
}

pub fn Roster.of(key_names: List<Text>) -> Roster {
  claim result.key_names == key_names

  var outlines = SortedMap.new<Text, ()>()
  for name in key_names { _ = outlines.put(names.outline(name), ()) }

  Roster { key_names, outlines }
}

pub fn Roster.has_name_beginning(self, text: Str) -> Bool {
  claim result == grammar.begins_a_name(text, @key_names)

  start = names.outline(text)
  proof prefix_finds_entries(@outlines.entries(), start)
  var found = sorted.with_prefix(@outlines.iter(), start)
  found.next() is not none
}

proof fn prefix_finds_entries(entries: [sorted.Entry<Text, ()>], start: Str) {
  claim (sorted.entries_with_prefix(entries, start).size > 0)
    == any entry in entries { entry.key.starts_with(start) }

  if entries.size > 0 { prefix_finds_entries(entries[1..], start) }
}
