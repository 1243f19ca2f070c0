import ./samples { edition, source_file }

type SmallSize = Int where 0 <= it <= 20
type PieceSize = Int where 1 <= it <= 8

test "the pieces cover every file once, in order, and then the checksums" (
  sizes: List<SmallSize>,
  max_size: PieceSize,
) {
  files = List.filled_by(sizes.size, i => source_file("f{i}", sizes[i]))
  var draft = Draft.of(edition("k2", 6, :full), files) else panic("they're small")
  all_sizes = sizes.map(size => Int(size)) + [checksums.size_for(files.map(file => file.name))]
  var copied = Map<Text, Int>()
  while draft.next_piece(max_size) is some(piece) {
    name: Text = piece.file?.name else "checksums"
    expect piece.at == copied.get_or_insert(name, 0) and piece.size <= max_size
    copied[name] += piece.size
    draft.add(piece)
    expect draft.work_left().bytes == all_sizes.sum() - copied.values().sum()
  }

  expect copied.values() == all_sizes
}

test "each file and each folder takes a sync, and so do the checksums" {
  files = [source_file("a/b/c", 1), source_file("a/d", 2)]
  var draft = Draft.of(edition("k2", 6, :full), files) else panic("they're small")
  checksums_size = 11 + 72 + 70
  expect draft.work_left() == Work { bytes: 3 + checksums_size, syncs: 9 }
  draft.add(Piece { file: files[0], at: 0, size: 1 })
  expect draft.work_left() == Work { bytes: 2 + checksums_size, syncs: 8 }
}

test "three failures in a row earn a rest of two seconds, and a piece that's saved clears them" {
  file = source_file("a", 2)
  var draft = Draft.of(edition("k2", 6, :full), [file]) else panic("it's small")
  (now, long_ago) = (Clock.monotonic(), MonotonicTime.distant_past())
  for _ in 0..3 {
    expect not draft.is_resting(now, long_ago)
    draft.record_failure(now, long_ago)
  }

  expect draft.is_resting(now + 1999ms, long_ago) and not draft.is_resting(now + 2s, now + 1s)
  draft.record_failure(now + 2s, now + 1s)
  expect draft.is_at_fault

  draft.add(Piece { file, at: 0, size: 1 })
  expect not draft.is_failing() and not draft.is_at_fault
}

test "a draft that has been lost twice rests while others get on, and is then tried again" {
  file = source_file("a", 2)
  var draft = Draft.of(edition("k2", 6, :full), [file]) else panic("it's small")
  now = Clock.monotonic()
  for _ in 0..2 {
    expect not draft.is_resting(now, now)
    draft.add(Piece { file, at: 0, size: 1 })
    draft.record_loss()
    draft.record_failure(now, now)
  }

  expect draft.is_resting(now + 1m, now + 59s) and not draft.is_resting(now + 1m, now + 58s)
  draft.add(Piece { file, at: 0, size: 1 })
  expect not draft.is_resting(now + 1m, now + 1m)
}

expect Draft.of(edition("k2", 6, :full), List.filled(3, source_file("a", 1 << 62))) is none
