// Edits a long piece of music, and prints what each edit cost.
import ringlist { Moved, RingList }

data Note { pitch: u8, loudness: u8, length_ms: u16 }

const note_bytes = 4

fn note(pitch: Int) -> Note { Note { pitch: u8(pitch), loudness: 80, length_ms: 250 } }

fn print_cost(action: Str, moved: Moved, score: RingList<Note>) {
  state = "{score.size().with_commas()} notes in rings of {score.ring_size()}"
  Console.print("{action}: moved {moved.bytes().with_commas()} bytes, leaving {state}")
}

fn main() {
  var score = RingList<Note>.new(record_bytes: note_bytes)
  score.extend(List.filled_by(1_000_000, i => note(60 + i % 12)))

  // A plain list would move nearly 4,000,000 bytes for each of the next three edits.
  var moved = score.insert(100, note(72))
  print_cost("Add a note", moved, score)

  moved = score.insert_all(101, [note(74), note(76), note(77)])
  print_cost("Paste a phrase", moved, score)

  moved = score.remove_range(200, 4296)
  print_cost("Cut a passage", moved, score)

  moved = score.remove_range(105, score.size())
  print_cost("Keep the opening", moved, score)

  if edit score.get(100) is some(accented) { accented.loudness = 127 }

  var ending = List<Text>()
  for notes in score.slices_in(99, 105) {
    for played in notes { ending.push("{played.pitch}/{played.loudness}") }
  }

  Console.print("It ends with {ending.join(" ")}")
}
