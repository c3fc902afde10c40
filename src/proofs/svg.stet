// The exact text of a drawing.
part of svg

const opening_tag = `<svg xmlns="http://www.w3.org/2000/svg" width="210mm" height="297mm" viewBox="0 0 2100 2970" fill="none" stroke-linecap="round" stroke-linejoin="round">`

spec fn drawing_text(page: Page) -> [u8] {
  groups = group_text("pupil", page.pupil) + group_text("teacher", page.teacher)
  opening_tag.bytes + "\n" + groups + "</svg>\n"
}

spec fn group_text(id: Str, strokes: [Stroke]) -> [u8] {
  "<g id=\"".bytes + id + "\">\n" + strokes.flat_map(stroke => shape_text(stroke)) + "</g>\n"
}

spec fn shape_text(stroke: Stroke) -> [u8] {
  (pen, first) = (stroke.pen, stroke.points[0])
  color = "#{pen.red.hex(2)}{pen.green.hex(2)}{pen.blue.hex(2)}"
  if every point in stroke.points { point == first } {
    "<circle fill=\"{color}\" r=\"{pen.radius}\" cx=\"{first.x}\" cy=\"{first.y}\"/>\n".bytes
  } else {
    "<polyline stroke=\"{color}\" stroke-width=\"{2 * pen.radius}\" points=\"".bytes
      + stroke.points.map(point => "{point.x},{point.y}").join(" ")
      + "\"/>\n".bytes
  }
}
