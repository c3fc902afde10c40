// Draws a page as SVG. Nothing is painted over or hidden: the drawing has only the page's strokes.
part proofs/svg

import markup
import ./ink { Layer, Stroke, page_height, page_width }
import ./page { Page }

pub fn drawing(page: Page) -> Text {
  claim result == drawing_text(page)

  var document = """
    <svg xmlns="http://www.w3.org/2000/svg" width="{page_width / 10}mm" height="{page_height / 10}mm" viewBox="0 0 {page_width} {page_height}" fill="none" stroke-linecap="round" stroke-linejoin="round">

    """

  add_group(edit document, :pupil, page.pupil)
  add_group(edit document, :teacher, page.teacher)
  document + "</svg>\n"
}

fn add_group(edit document: Text, layer: Layer, strokes: [Stroke]) {
  claim document == (old document).bytes + group_text(layer.name, strokes)

  document.add("<g id=\"{layer.name}\">\n")
  for stroke in strokes { document.add(shape(stroke).text()) }
  document.add("</g>\n")
}

fn shape(stroke: Stroke) -> Html {
  claim result.text() == shape_text(stroke)

  pen = stroke.pen
  color = "#{pen.red.hex(2)}{pen.green.hex(2)}{pen.blue.hex(2)}"

  // Some viewers draw nothing for a line that has no length.
  first = stroke.points[0]
  if stroke.points.all(point => point == first) {
    return "<circle fill=\"{color}\" r=\"{pen.radius}\" cx=\"{first.x}\" cy=\"{first.y}\"/>\n"
  }

  points = stroke.points.map(point => "{point.x},{point.y}").join(" ")
  "<polyline stroke=\"{color}\" stroke-width=\"{2 * pen.radius}\" points=\"{points}\"/>\n"
}
