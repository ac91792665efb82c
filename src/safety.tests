import ./reader

const digits = Range { low: 0, high: 9 }

// An open master, over rooms that have the first bittings made of 3, 5, 7 and 9.
fn open_master(rooms: Int) -> Draft {
  var text = "pins: 6\nkey GM: ??????\n"
  for room in 0..rooms {
    cuts = room.to_radix(4, 6).bytes.map(digit => "{3 + 2 * (digit - '0')}").join("")
    text.add("key {room}: {cuts}\nlock {room}: GM, {room}\n")
  }

  reader.read_draft(text, digits)
}

test "a master's hazards grow in step with its rooms" {
  rooms = each(10, 300)
  draft = open_master(rooms)
  bittings = draft.bittings()
  hazards = hazards_for(draft, locks_by_key(draft), bittings, 0, 2)
    + intrusions(doors.doors_of(draft, bittings, 0), bittings, :any_bitting, draft.pins)
  expect hazards.size <= 5 * rooms
}
