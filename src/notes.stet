// Finds the note that may end a pins, key or lock line.
import ./grammar
import ./roster { Roster }

fn is_note_mark(text: Str, at: Size) -> Bool {
  require at < text.size

  text[at] == '#' and at > 0 and text[at - 1] is ' ' | '\t'
}

// Splits what follows the first colon of a pins or key line into its value and its note, which is
// empty if there's none. No note starts before the colon, since names such as "Room #4" are common.
pub fn split_note(rest: Str) -> (Str, Str) {
  claim result.0 == rest[..grammar.note_start(rest)]
  claim result.1 == rest[grammar.note_start(rest)..]

  for at in 0..rest.size {
    if is_note_mark(rest, at) { return (rest[..at], rest[at..]) }
  }

  (rest, "")
}

// A `#` that may be part of a key's name starts no note, or "Apt #4" would be taken for "Apt".
fn ends_list(rest: Str, at: Size, roster: Roster) -> Bool {
  require at < rest.size
  claim result == grammar.ends_list(rest, at, roster.key_names)

  if not is_note_mark(rest, at) { return false }

  listed = rest[..at + 1]
  not roster.has_name_beginning(listed.cut_last(',').1 else listed)
}

pub fn list_end(rest: Str, roster: Roster) -> Size {
  claim result == grammar.list_end(rest, roster.key_names)

  for at in 0..rest.size {
    if ends_list(rest, at, roster) { return at }
  }

  rest.size
}

// A name may have a `#`, as "Room #4" does. One that stands alone is far likelier to start a note.
pub fn has_lone_mark(head: Str) -> Bool {
  claim result == grammar.has_lone_mark(head)

  for at in 0..head.size {
    if is_note_mark(head, at) and head.get(at + 1) is none | some(' ' | '\t') { return true }
  }

  false
}
