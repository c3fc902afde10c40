// Where an archive keeps each page's clean copy and drawing.

const ink_endings: List<Text> = [".INK", ".INk", ".InK", ".Ink", ".iNK", ".iNk", ".inK", ".ink"]

// The copy's path below DEST, for the page at this path below FOLDER.
pub fn clean_copy(name: Str) -> Text {
  claim result == "clean/".bytes + name.bytes

  "clean/{name}"
}

// The drawing's path below DEST, for the same.
pub fn drawing(name: Str) -> Text {
  claim result
    == "drawings/".bytes
      + name.bytes[..if has_ink_ending(name) { name.size - 4 } else { name.size }]
      + ".svg"

  "drawings/{stem(name)}.svg"
}

// The file's own name ends in .ink, in any letter case, and has more before that.
spec fn has_ink_ending(name: [u8]) -> Bool {
  dot = name.size - 4
  dot > 0
    and name[dot - 1] != '/'
    and name[dot] == '.'
    and name[dot + 1] is 'i' | 'I'
    and name[dot + 2] is 'n' | 'N'
    and name[dot + 3] is 'k' | 'K'
}

fn stem(name: Str) -> Str {
  for ending in ink_endings {
    rest = name.strip_suffix(ending) else continue
    if not rest.is_empty() and not rest.ends_with("/") { return rest }
  }

  name
}

// The pages whose drawing may be at this path below DEST. The first is the one that only had `.svg`
// added to its name, as all pages once did.
pub fn pages_drawn_at(place: Str) -> List<Text> {
  below = place.strip_prefix("drawings/") else return []
  name = below.strip_suffix(".svg") else return []
  ["{name}"] + ink_endings.map(ending => name + ending)
}

// A page that was left out could have its drawing replaced by another's.
pub proof fn no_page_is_overlooked(name: Str) {
  claim pages_drawn_at(drawing(name)).has(name)

  prove name == stem(name) or any ending in ink_endings { name == stem(name).bytes + ending }
}
