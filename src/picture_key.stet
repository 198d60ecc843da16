// The key under a picture's map, which gives each label a color.
import math { tau }
import ./canvas { Canvas, letter_width }
import ./png { Color }

const line_height = 24  // pixels

// `corners` has the top left corner of each label, within the key.
pub type PictureKey { labels: List<Text>, corners: List<(Int, Int)> }

// Sorts the labels, drops any repeats, and lays them out in lines of at most `width` pixels.
pub fn PictureKey.new(labels: [Text], width: Int) -> PictureKey {
  sorted = Set.of(labels).keys().sorted()
  var corners = List<(Int, Int)>(), left = letter_width, top = line_height / 2
  for label in sorted {
    needed = (label.char_count() + 2) * letter_width
    if left > letter_width and left + needed > width {
      (left, top) = (letter_width, top + line_height)
    }

    corners.push((left, top))
    left += needed
  }

  PictureKey { labels: sorted, corners }
}

pub fn PictureKey.height(self) -> Int {
  if @corners.last() is some((_, top)) { top + line_height } else { 0 }
}

pub fn PictureKey.color_of(self, label: Text) -> Color {
  hue(@labels.find(label) else panic("the key has every label"), @labels.size)
}

// Paints it along the foot of a canvas.
pub fn PictureKey.paint(self, edit canvas: Canvas) {
  key_top = canvas.height - @height()
  for index, (left, top) in @corners {
    canvas.label(left, key_top + top, @labels[index], hue(index, @labels.size))
  }
}

// Returns one of `count` bright colors that are evenly spaced around the color wheel.
fn hue(index: Int, count: Int) -> Color {
  angle = 0.55 + F64(index) / F64(count)
  Color { red: channel(angle), green: channel(angle - 1.0 / 3.0), blue: channel(angle - 2.0 / 3.0) }
}

fn channel(turns: F64) -> u8 {
  u8((185.0 + 110.0 * (tau * turns).cos()).to_int_clamped(0, 255))
}
