// The rule about files that are cut short.
part of format

// Wherever a readable file is cut, what's left is readable too, is known to be cut short, and has
// exactly the actions whose records end by the cut.
pub proof fn a_cut_file_gives_its_complete_actions(file: [u8], size: Size) {
  require size < file.size
  claim if read(file) returns whole {
    spec complete = complete_records(file, size)
    read(file[..size]) succeeds
      and read(file[..size]).is_cut_short
      and complete <= whole.actions.size
      and read(file[..size]).actions == whole.actions[..complete]
  }

  if ending(file, magic.size) != :damaged { cut_from(file, magic.size, size) }
}

// How many of the file's records end within its first `size` bytes.
pub spec fn complete_records(file: [u8], size: Int) -> Int {
  records_ending_by(file, magic.size, size)
}

// Counts records from the one at `at`, by the sizes in their heads.
spec fn records_ending_by(file: [u8], at: Int, size: Int) -> Int {
  decreases file.size - at
  claim result >= 0

  if at < 0 or at + head_size > file.size or end_of(file, at) > size { return 0 }
  1 + records_ending_by(file, end_of(file, at), size)
}

spec fn body_size(file: [u8], at: Int) -> Int { Int(file.le32(at + 1) else 0) }
spec fn end_of(file: [u8], at: Int) -> Int { at + head_size + body_size(file, at) + crc_size }

spec fn body_at(file: [u8], at: Int) -> [u8] {
  require at >= 0 and end_of(file, at) <= file.size

  file[at + head_size..end_of(file, at) - crc_size]
}

spec fn has_magic(file: [u8]) -> Bool {
  every i in 0..min(file.size, magic.size) { file[i] == magic[i] }
}

type Framing = incomplete | broken | sound

spec fn framing(file: [u8], at: Int) -> Framing {
  if at < 0 or at + head_size > file.size { return :incomplete }
  if (file[at] ^ file[at + 1] ^ file[at + 2] ^ file[at + 3] ^ file[at + 4] ^ file[at + 5]) != 0xff {
    return :broken
  }

  end = end_of(file, at)
  if end > file.size { return :incomplete }
  if file.le32(end - crc_size) == crc.crc32_of(0, file[at..end - crc_size]) {
    :sound
  } else {
    :broken
  }
}

spec fn is_valid_record(bytes: [u8]) -> Bool {
  framing(bytes, 0) == :sound
    and end_of(bytes, 0) == bytes.size
    and ((bytes[0] == 'C' and body_size(bytes, 0) == 0)
      or action_of(bytes[0], body_at(bytes, 0)) is not none)
}

// Whether cutting a valid record could leave these bytes. Nothing else may pass for a cut, since
// the bytes that are then ignored could hold erasures and undos.
spec fn starts_a_record(bytes: [u8]) -> Bool {
  any record: List<u8> { is_valid_record(record) and bytes.is_prefix_of(record) }
}

type Ending = closed | cut_short | damaged

spec fn ending(file: [u8], at: Int) -> Ending {
  decreases file.size - at

  if at < 0 or at >= file.size { return :cut_short }
  if framing(file, at) == :incomplete {
    return if starts_a_record(file[at..]) { :cut_short } else { :damaged }
  }

  if framing(file, at) == :broken { return :damaged }
  if file[at] == 'C' and body_size(file, at) == 0 {
    return if end_of(file, at) == file.size { :closed } else { :damaged }
  }

  if action_of(file[at], body_at(file, at)) is none {
    :damaged
  } else {
    ending(file, end_of(file, at))
  }
}

pub spec fn actions_in(file: [u8]) -> [Action] { actions_from(file, magic.size) }

spec fn actions_from(file: [u8], at: Int) -> [Action] {
  decreases file.size - at

  if framing(file, at) != :sound { return [] }
  action = action_of(file[at], body_at(file, at)) else return []
  [action] + actions_from(file, end_of(file, at))
}

proof fn cut_from(file: [u8], at: Int, size: Int) {
  require at >= 0 and 0 <= size < file.size and ending(file, at) != :damaged
  decreases file.size - at
  claim ending(file[..size], at) == :cut_short
  claim records_ending_by(file, at, size) <= actions_from(file, at).size
  claim actions_from(file[..size], at)
    == actions_from(file, at)[..records_ending_by(file, at, size)]

  cut_record(file, at, size)
  if end_of(file, at) <= size {
    cut_from(file, end_of(file, at), size)
  } else if at < size {
    cut_leaves_a_start(file, at, size)
  }
}

proof fn cut_leaves_a_start(file: [u8], at: Int, size: Int) {
  require 0 <= at < size < file.size and size < end_of(file, at) and ending(file, at) != :damaged
  claim starts_a_record(file[..size][at..])

  if framing(file, at) == :sound {
    record = file[at..end_of(file, at)]
    prove is_valid_record(record)  // What's left is the start of this one.
  }
}

proof fn cut_record(file: [u8], at: Int, size: Int) {
  require at >= 0 and 0 <= size < file.size and framing(file, at) != :broken
  claim if end_of(file, at) > size { framing(file[..size], at) == :incomplete }
  claim if end_of(file, at) <= size {
    end_of(file[..size], at) == end_of(file, at)
      and framing(file, at) == :sound
      and framing(file[..size], at) == :sound
      and body_at(file[..size], at) == body_at(file, at)
  }
}
