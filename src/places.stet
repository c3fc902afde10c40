// Where an archive keeps each page's drawing.

const ink_endings: List<Text> = [".INK", ".INk", ".InK", ".Ink", ".iNK", ".iNk", ".inK", ".ink"]

// The path below DEST, for the page at this path below FOLDER.
pub fn drawing(name: Str) -> Text { "drawings/{stem(name)}.svg" }

fn stem(name: Str) -> Str {
  for ending in ink_endings {
    rest = name.strip_suffix(ending) else continue
    if not rest.is_empty() and not rest.ends_with("/") { return rest }
  }

  name
}

// The pages whose drawing may be at this path below DEST. The first is the one that only had `.svg`
// added to its name, as all pages once did.
pub fn pages_drawn_at(place: Str) -> List<Text> {
  below = place.strip_prefix("drawings/") else return []
  name = below.strip_suffix(".svg") else return []
  var pages: List<Text> = [name]
  for ending in ink_endings { pages.push(name + ending) }
  pages
}
