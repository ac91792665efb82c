// Finds the note that may end a pins, key or lock line.
import unicode
import ./entries { Entry }
import ./grammar
import ./roster { Roster }

fn is_note_mark(text: Str, at: Size) -> Bool {
  require at < text.size

  text[at] == '#' and at > 0 and text[at - 1] is ' ' | '\t'
}

// Whether some key's name begins with the list's last item.
fn may_be_name(list: Str, roster: Roster) -> Bool {
  claim result == grammar.begins_a_name(grammar.last_item(list), roster.key_names)

  roster.has_name_beginning(list.cut_last(',').1 else list)
}

// Splits what follows a line's first colon into its value and its note, which is empty if there's
// none. No note starts before the colon, since names such as "Room #4" are common.
//
// `roster` is given if the value lists keys. A `#` that may be part of one of their names then
// starts no note, or "Apt #4" would be taken for "Apt".
pub fn split_note(rest: Str, roster: read Roster?) -> (Str, Str) {
  spec start = if roster is some(keys) {
    grammar.list_end(rest, keys.key_names)
  } else {
    grammar.note_start(rest)
  }

  claim result.0 == rest[..start]
  claim result.1 == rest[start..]

  for at in 0..rest.size {
    if not is_note_mark(rest, at) { continue }
    if roster is some(keys) and may_be_name(rest[..at + 1], keys) { continue }
    return (rest[..at], rest[at..])
  }

  (rest, "")
}

// What an entry of any kind gives, without its note.
pub fn value_of(entry: Entry, roster: Roster) -> Str {
  claim if entry.kind == :lock {
    result == grammar.list_in(entry.rest, roster.key_names)
  } else {
    result == grammar.value_in(entry.rest)
  }

  (value, _) = split_note(entry.rest, if entry.kind == :lock { roster } else { none })
  unicode.trim(value)
}

// A name may have a `#`, as "Room #4" does. One that stands alone is far likelier to start a note.
pub fn has_lone_mark(head: Str) -> Bool {
  claim result == grammar.has_lone_mark(head)

  for at in 0..head.size {
    if is_note_mark(head, at) and head.get(at + 1) is none | some(' ' | '\t') { return true }
  }

  false
}
