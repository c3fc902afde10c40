// Where an archive keeps each page's drawing.

// The path below DEST, for the page at this path below FOLDER.
pub fn drawing(name: Str) -> Text { "drawings/{name}.svg" }
