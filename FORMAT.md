# The notebook's file format
A file holds the history of one A4 page. Lengths are in tenths of a millimetre. The origin is at the
top left, x runs from 0 to 2099, and y from 0 to 2969. Numbers are unsigned and little-endian.

## Records
A file is the four bytes `INK1`, a record for each action, and a closing record.

| Bytes | Field |
|-|-|
| 1 | The kind, a letter |
| 4 | The size of the body |
| 1 | The head's check: 255 XOR each of the five bytes above |
| size | The body |
| 4 | The CRC-32 (as in zlib) of the body and the six bytes before it |

The head has its own check, to help tell a damaged size from a file that was cut short.

| Kind | Body, with each field's bytes |
|-|-|
| `D` draw | layer 1, pen radius 1 (at least 1), red 1, green 1, blue 1, path |
| `E` erase | layer 1, eraser radius 1 (at least 5), path |
| `M` move | layer 1, the box's top left point 4, its bottom right point 4, its new top left point 4 |
| `U` undo | layer 1 |
| `C` close | nothing |

The layer is 0 for the pupil and 1 for the teacher. A point is x 2 and y 2. A path is a point, and
then one byte for each step to the next point, to the end of the body. A step's high four bits are
dx + 7 and its low four are dy + 7, where both dx and dy run from -7 to 7. If the pen travels
further between two samples, the recorder fills in points along the straight line.

Every point is on the page, and so is a moved box, both before and after the move.

## What's left on the page
Each layer is a list of strokes, and an action only affects the layer that it names. The teacher's
layer lies over the pupil's.

- **Draw** adds a stroke at the end of the list. Its ink is everything within the pen's radius of
  the lines between its points. A stroke of one point is a dot.
- **Erase** presses a disc at each point of its path. The smallest eraser's discs still overlap, so
  no line slips between them. A disc touches a point, or a line between two neighbouring points, if
  its centre is no further from it than the eraser's radius plus the pen's. Each touched point is
  removed, and the stroke is split at each touched line. The pieces take the stroke's place in the
  list, and are strokes of their own from then on.
- **Move** shifts each stroke whose points are all in the box, edges included, along with the box.
- **Undo** cancels the layer's latest draw, erase or move that isn't canceled yet, even one that
  changed nothing. If there's none, it does nothing. There's no redo.

## Files that aren't whole
A file is *cut short* if more bytes could make it a whole, valid file. Its page is that of its
complete records. That's a blank page if it stops inside `INK1`, or is empty.

A file is *damaged* if a complete head or record fails its check, if a complete record breaks a rule
above, if it ends in an incomplete record that no more bytes could make valid, or if anything
follows the closing record. It has no page.
