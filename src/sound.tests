test "the notes are the white keys, from high A down to middle C" {
  expect List.filled_by(13, i => frequency(i + 1).to_fixed(0)).join(" ")
    == "880 784 698 659 587 523 494 440 392 349 330 294 262"
}

// How strongly this pitch sounds in the middle of a beat.
fn strength(file: [u8], turn: Int, pitch: F64) -> F64 {
  start = samples_in(beat * (F64(turn) + 0.3))
  var along = 0.0, across = 0.0
  for at in start..start + 4096 {
    level = F64(i16.wrap(file.le16(44 + 2 * at) else panic("the file is too short")))
    angle = tau * pitch * F64(at) / 44_100.0
    along += level * angle.cos()
    across += level * angle.sin()
  }

  along.hypot(across)
}

test "a recording is a WAV file in which each note sounds in its turn" {
  notes: List<Size> = [13, 8, 9, 1]
  file = record(notes)
  expect file.starts_with("RIFF") and file[8..16] == "WAVEfmt ".bytes
  expect file.le32(4) == u32(file.size - 8) and file.le32(40) == u32(file.size - 44)

  for turn, note in notes {
    expect List.filled_by(13, i => i + 1).max_by(heard => strength(file, turn, frequency(heard)))
      == note
  }
}
