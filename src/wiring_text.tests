import ./helpers { any_setup }
import ./words { Mistake }

fn wiring_of(lines: [Str]) -> Wiring {
  var wiring = Wiring { name: "test" }
  for index, line in lines {
    var words = Words(index + 1, line)
    read_line(edit words, edit wiring)
    words.finish()
  }

  wiring
}

fn complaint(line: Str) -> Text {
  _ = wiring_of(["nerve shy", line]) catch Mistake(mistake) { return mistake.message }
  "none"
}

test "a link has a weight, and may have a delay and a memory" {
  expect wiring_of(["nerve shy", " left_eye -> shy -1.5 delay 2 memory 4 // a comment"]).links
    == [Link { from: :sensor(:left_eye), to: :nerve(0), weight: -1.5, delay: 2, memory: 4 }]
}

test "a link's text reads back as that link" (_run: u8) {
  wiring = any_setup(1, 1).wirings[0]
  lines =
    wiring.nerves.map(nerve => "nerve {nerve}") + wiring.links.map(link => link_text(wiring, link))
  expect wiring_of(lines.map(line => line[..])).links == wiring.links
}

test "a mistake says what was expected" {
  expect complaint("lamp -> shy 1").starts_with("expected a sensor (left_eye, right_eye, ")
  expect complaint("shy => lamp 1") == "expected '->', but found '=>'"
  expect complaint("shy -> battery 1")
    == "expected left_motor, right_motor, lamp or a nerve from above, but found 'battery'"
  expect complaint("shy -> lamp 1 delay") == "expected a delay from 0 to 15 at the end of the line"
  expect complaint("shy -> lamp 1 memory 0") == "expected a memory from 1 to 16, but found '0'"
  expect complaint("shy -> lamp 1 2") == "expected the end of the line, but found '2'"
}

test "a weight is refused rather than rounded" {
  weight = each("1000.01", "-1001", "0.001", "x", "99999999999999999999", "")
  expect complaint("shy -> lamp {weight}").starts_with("expected a weight from -1000 to 1000")
}

test "a nerve needs a name of its own" {
  name = each("shy", "lamp", "battery", "crowd")
  expect complaint("nerve {name}") == "the name '{name}' is already taken"
  expect complaint("nerve {each("=1", "a,b", "7")}").starts_with("expected a name")
  expect complaint("nerve Zoë_2") == "none"
}
