// What a flock's eyes read. A glance settles nearly every reading, and the plain eye does the rest.
import ./arena { Arena }
import ./eye_pair { EyePair, EyePairs, pair_of, unlit }
import ./geometry { NarrowHeading }
import ./glance { Axes, Glance }
import ./light { Eyes, Glow, is_dark }
import ./rays { Viewers }
import ./ring { Levels }
import ./rows { Lane, Lanes, Mask, lanes }
import ./scene { Scene }

// What a tortoise's eyes read. A pair that has no links is unlit.
pub data Sight { eyes: EyePair, hutch_eyes: EyePair }

pub inline fn read_eyes(
  arena: Arena,
  lamps: Scene,
  tortoises: Scene,
  viewers: Viewers,
  axes: Axes,
  headings: [NarrowHeading],
  wanted: Mask,
) -> EyePairs {
  proved require lamps.suits(arena, viewers, Glow.lamp.reach)
  proved require tortoises.suits(arena, viewers, Glow.tortoise.reach)
  claim every k in 0..lanes {
    if is_dark(arena, lamps, :lamp, viewers.at(k))
        and is_dark(arena, tortoises, :tortoise, viewers.at(k)) {
      result[k] == unlit
    }
  }

  var glance = Glance()
  glance.gather(arena, lamps, :lamp, viewers, axes, wanted)
  glance.gather(arena, tortoises, :tortoise, viewers, axes, wanted)
  settle(glance, wanted, lane => {
    var eyes = Eyes(viewers.at(lane), headings[lane])
    eyes.gather_from(arena, lamps, :lamp)
    eyes.gather_from(arena, tortoises, :tortoise)
    eyes
  })
}

pub inline fn read_hutch_eyes(
  arena: Arena,
  hutches: Scene,
  viewers: Viewers,
  axes: Axes,
  headings: [NarrowHeading],
  wanted: Mask,
) -> EyePairs {
  proved require hutches.suits(arena, viewers, Glow.hutch.reach)
  claim every k in 0..lanes {
    if is_dark(arena, hutches, :hutch, viewers.at(k)) { result[k] == unlit }
  }

  var glance = Glance()
  glance.gather(arena, hutches, :hutch, viewers, axes, wanted)
  settle(glance, wanted, lane => {
    var eyes = Eyes(viewers.at(lane), headings[lane])
    eyes.gather_from(arena, hutches, :hutch)
    eyes
  })
}

// Takes the levels from a glance, and has `look` work out exactly those that it left open.
inline fn settle(glance: Glance, wanted: Mask, look: fn(Lane) -> Eyes) -> EyePairs {
  (lefts, rights, unsure) = glance.levels()
  var pairs = [unlit; lanes]
  for k in 0..lanes { pairs[k] = pair_of(lefts[k], rights[k]) }
  for lane in Lanes(unsure & wanted) {
    invariant every k in 0..lanes {
      if glance.is_unlit(k) { pairs[k] == unlit and not _rest.has(k) }
    }

    (left, right) = look(lane).levels()
    pairs[lane] = pair_of(left, right)
  }

  pairs
}

// Returns the left and the right levels of a row of pairs of eyes.
pub inline fn levels_in(pairs: EyePairs) -> (Levels, Levels) {
  var left: Levels = [0; lanes], right: Levels = [0; lanes]
  for k in 0..lanes { (left[k], right[k]) = (pairs[k].left(), pairs[k].right()) }
  (left, right)
}
