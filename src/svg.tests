import ./ink { Pen }
import ./samples { stroke }

test "the teacher's layer is drawn over the pupil's, each stroke in its own pen" {
  tick = Stroke { ..stroke([(5, 5), (9, 2)]), pen: Pen { radius: 4, red: 200, green: 1, blue: 16 } }
  page = Page { pupil: [stroke([(1, 2), (3, 4), (1, 2)]), stroke([(7, 8)])], teacher: [tick] }
  expect drawing(page) == """
    <svg xmlns="http://www.w3.org/2000/svg" width="210mm" height="297mm" viewBox="0 0 2100 2970" fill="none" stroke-linecap="round" stroke-linejoin="round">
    <g id="pupil">
    <polyline stroke="#000000" stroke-width="2" points="1,2 3,4 1,2"/>
    <circle fill="#000000" r="1" cx="7" cy="8"/>
    </g>
    <g id="teacher">
    <polyline stroke="#c80110" stroke-width="8" points="5,5 9,2"/>
    </g>
    </svg>

    """
}

test "a pen that rested in one place leaves a dot" {
  expect shape(stroke([(7, 8), (7, 8)])).text() == shape(stroke([(7, 8)])).text()
}
