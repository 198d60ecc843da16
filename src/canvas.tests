const black = Color { red: 0, green: 0, blue: 0 }
const white = Color { red: 255, green: 255, blue: 255 }

fn Canvas.colors(self) -> List<Color> {
  List.filled_by(@width * @height, index => color_of(@pixels, index))
}

fn Canvas.art(self) -> List<Text> {
  symbols =
    @colors().map(pixel => if pixel == white { "#" } else if pixel == black { "." } else { "+" })
  List.filled_by(@height, row => symbols[row * @width..(row + 1) * @width].join(""))
}

test "a disc has a soft edge, and is cut off at the canvas's" {
  var canvas = Canvas(4, 3, black)
  canvas.disc(0.5, 0.5, 2.0, white)
  canvas.disc(-50.0, 50.0, 2.0, white)
  expect canvas.art() == ["##+.", "##+.", "++.."]
}

test "a ring is hollow" {
  var canvas = Canvas(6, 5, black)
  canvas.ring(2.5, 2.5, 2.0, 1.0, white, 1.0)
  expect canvas.art() == ["++#++.", "++.++.", "#...#.", "++.++.", "++#++."]
}

test "a cross is an X, and is cut off at the canvas's edge" {
  var canvas = Canvas(6, 4, black)
  canvas.cross(2.5, 2.5, 2.0, 1.0, white)
  canvas.cross(-50.0, 50.0, 2.0, 1.0, white)
  expect canvas.art() == ["#+.+#.", "+#+#+.", ".+#+..", "+#+#+."]
}

test "a label is drawn in capitals" {
  var canvas = Canvas(22, 4, black)
  canvas.label(0, 0, each("tv", "TV"), white)
  expect canvas.art()[0] == "##########..##......##"
  expect canvas.art()[3] == "....##......##......##"
}

test "a letter that has no glyph is a question mark" {
  var accented = Canvas(12, 12, black), question = Canvas(12, 12, black)
  accented.label(0, 0, "ë", white)
  question.label(0, 0, "?", white)
  expect accented.art() == question.art() and question.colors().has(white)
}
