// What can be wrong with a schedule's text, and the message for each.
import ./entries { Kind }
import ./schedule { PinCount }

// Why an entry, or the whole schedule, can't be checked.
pub type Mistake =
  | not_utf8
  | control_character
  | not_an_entry
  | colon_in_note
  | no_name(Kind)
  | comma_in_key_name
  | bad_pin_count
  | no_cuts
  | bad_cut(Text)
  | wrong_cut_count(found: Size, pins: PinCount)
  | unclear_cuts(Text)
  | cuts_run_together
  | no_intended_keys
  | blank_in_key_list
  | unknown_key(Text)
  | key_listed_twice(Text)
  | repeated(Kind, first_line: Int)
  | missing(Kind)

pub fn Mistake.message(self) -> Text {
  match self {
    :not_utf8 => "this line isn't UTF-8 text"
    :control_character => "this line has a control character"
    :not_an_entry => `expected "pins: COUNT", "key NAME: CUTS" or "lock NAME: KEY, KEY"`
    :colon_in_note => "a colon may be missing, since a note seems to start before the first one"
    :no_name(kind) => "this {kind} has no name"
    :comma_in_key_name => "a key's name can't have a comma"
    :bad_pin_count => "the number of pins has to be a whole number, 1 or more"
    :no_cuts => "this key has no cuts"
    :bad_cut(cut) => "can't read \"{cut}\" as a depth"
    :wrong_cut_count(found, pins) => "this key has {found.with_noun("cut", "cuts")}, but the locks have {pins.with_noun("pin", "pins")}"
    :unclear_cuts(digits) =>
      "\"{digits}\" could be one cut in this schedule, so put spaces between the cuts"
    :cuts_run_together => "--fill may choose a depth over 9, so put spaces between the cuts"
    :no_intended_keys => "this lock has no keys"
    :blank_in_key_list => "a key's name is missing beside a comma"
    :unknown_key(name) => "there's no key named \"{name}\""
    :key_listed_twice(name) => "this lock lists the key \"{name}\" twice"
    :repeated(:pins, first_line) => "line {first_line} already gives the number of pins"
    :repeated(kind, first_line) => "line {first_line} already has a {kind} with this name"
    :missing(kind) => "the schedule has no \"{kind}\" line"
  }
}
