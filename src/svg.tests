import codec
import html { Tag }
import ./ink { Pen, Point }
import ./samples { stroke }

test "the teacher's layer is drawn over the pupil's, each stroke in its own pen" {
  tick = Stroke { ..stroke([(5, 5), (9, 2)]), pen: Pen { radius: 4, red: 200, green: 1, blue: 16 } }
  page = Page { pupil: [stroke([(1, 2), (3, 4), (1, 2)]), stroke([(7, 8)])], teacher: [tick] }
  expect drawing(page) == """
    <svg xmlns="http://www.w3.org/2000/svg" width="210mm" height="297mm" viewBox="0 0 2100 2970" fill="none" stroke-linecap="round" stroke-linejoin="round">
    <g id="pupil">
    <polyline stroke="#000000" stroke-width="2" points="1,2 3,4 1,2"/>
    <circle fill="#000000" r="1" cx="7" cy="8"/>
    </g>
    <g id="teacher">
    <polyline stroke="#c80110" stroke-width="8" points="5,5 9,2"/>
    </g>
    </svg>

    """
}

test "a pen that rested in one place leaves a dot" {
  expect shape(stroke([(7, 8), (7, 8)])).text() == shape(stroke([(7, 8)])).text()
}

test "any page can be read back from its drawing" (original: Page) {
  expect read_back(drawing(original)) == with_dots(original)
}

test "a page that's left by a history can be read back from its drawing" (seed: u64, length: u8) {
  original = page.replay(samples.history(seed, length))
  expect read_back(drawing(original)) == with_dots(original)
}

// A drawing doesn't say how long the pen rested on a dot.
fn with_dots(original: Page) -> Page {
  Page { pupil: original.pupil.map(as_drawn), teacher: original.teacher.map(as_drawn) }
}

fn as_drawn(original: Stroke) -> Stroke {
  if Set.of(original.points).size > 1 { return original }
  Stroke { ..original, points: [original.points[0]] }
}

// Fails the test at any tag, attribute or text that could add ink, hide it or shift it.
fn read_back(document: Str) -> Page {
  var outline = List<Text>(), groups = List<List<Stroke>>()
  for token in html.tokens(document) {
    match token {
      :start(tag) if tag.name == "svg" => {
        expect names(tag) == "xmlns width height viewbox fill stroke-linecap stroke-linejoin"
        expect tag.get("viewbox") == "0 0 2100 2970" and tag.get("fill") == "none"
        outline.push("svg")
      }
      :start(tag) if tag.name == "g" => {
        expect names(tag) == "id"
        outline.push(value(tag, "id"))
        groups.push([])
      }
      :start(tag) => {
        expect tag.is_self_closing and outline.last() is some("pupil" | "teacher")
        groups[groups.size - 1].push(stroke_of(tag))
      }
      :end(name) => outline.push("/{name}")
      :text(text) | :comment(text) => expect text.is_blank()
    }
  }

  expect outline.join(" ") == "svg pupil /g teacher /g /svg"
  Page { pupil: groups[0], teacher: groups[1] }
}

fn stroke_of(tag: Tag) -> Stroke {
  if tag.name == "circle" {
    expect names(tag) == "fill r cx cy"
    centre = Point { x: number(value(tag, "cx")), y: number(value(tag, "cy")) }
    return Stroke { pen: pen_of(value(tag, "fill"), number(value(tag, "r"))), points: [centre] }
  }

  expect tag.name == "polyline" and names(tag) == "stroke stroke-width points"
  width = number(value(tag, "stroke-width"))
  points = value(tag, "points").split(' ').map(pair => {
    (x, some(y)) = pair.cut(',') else panic("a point has two numbers")
    Point { x: number(x), y: number(y) }
  })

  expect width % 2 == 0
  Stroke { pen: pen_of(value(tag, "stroke"), width / 2), points }
}

fn pen_of(color: Str, radius: Int) -> Pen {
  expect color.starts_with("#")
  some([red, green, blue]) = codec.from_hex(color[1..]) else panic("a color is three bytes")
  Pen { radius, red, green, blue }
}

fn names(tag: Tag) -> Text { tag.attributes.map(((name, _)) => name).join(" ") }
fn value(tag: Tag, name: Str) -> Str { tag.get(name) else panic("the attribute is there") }
fn number(digits: Str) -> Int { digits.to_int() else panic("it's a whole number") }
