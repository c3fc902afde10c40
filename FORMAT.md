# The notebook's file format
A file holds the history of one A4 page. Lengths are in tenths of a millimetre. The origin is at the
top left, x runs from 0 to 2099, and y from 0 to 2969. Numbers are unsigned and little-endian.

## Records
A file is the four bytes `INK1`, a record for each action, and a closing record.

| Bytes | Field |
|-|-|
| 1 | The kind, a letter |
| 4 | The size of the body |
| 1 | The head's check: 255 XOR each of the five bytes above |
| size | The body |
| 4 | The CRC-32 (as in zlib) of the body and the six bytes before it |

The head has its own check so that a damaged size isn't mistaken for a file that was cut short.

| Kind | Body, with each field's bytes |
|-|-|
| `D` draw | layer 1, pen radius 1 (at least 1), red 1, green 1, blue 1, path |
| `E` erase | layer 1, eraser radius 1 (at least 5), path |
| `M` move | layer 1, the box's top left point 4, its bottom right point 4, its new top left point 4 |
| `U` undo | layer 1 |
| `C` close | nothing |

The layer is 0 for the pupil and 1 for the teacher. A point is x 2 and y 2. A path is a point, and
then one byte for each step to the next point, to the end of the body. A step's high four bits are
dx + 7 and its low four are dy + 7, where both dx and dy run from -7 to 7. If the pen travels
further between two samples, the recorder fills in points along the straight line.

Every point is on the page, and so is a moved box, both before and after the move.
