// Measures what's drawn on the dial, without the geometry that drew it.
import test_tabs { BrowserTab, css }

// Its points are in the dial's own coordinates, with (0, 0) at the center and y going down.
pub fn face() -> Text { css(".dial svg") }

// A band's outline is a move to a point, "M x y", and then curves such as "A r r 0 0 1 x y". Two
// curves make its outer edge, a line "L x y" goes inward, and two more come back.
fn outline_numbers(tab: BrowserTab, selector: Str) -> List<F64> {
  outline = tab.attribute(css(selector), "d") else panic("a band has an outline")
  outline.split(' ').list().filter_map(word => word.to_float())
}

// Where these are among an outline's numbers. Each point has its x there, and its y next.
const outer_points = [0, 7, 14]
const outer_radius = 2
const inner_radius = 18

// Halfway between a band's edges, which tells what ring it's in.
pub fn band_radius(tab: BrowserTab, selector: Str) -> F64 {
  numbers = outline_numbers(tab, selector)
  (numbers[outer_radius] + numbers[inner_radius]) / 2.0
}

// Where a band begins, has its middle and ends, if the dial has this many `steps` from the top.
fn outer_edge(tab: BrowserTab, selector: Str, steps: Int) -> List<Int> {
  numbers = outline_numbers(tab, selector)
  outer_points.map(at => {
    (right, up) = (numbers[at], -numbers[at + 1])
    turns_from_top = right.atan2(up).to_degrees() / 360.0
    step = (turns_from_top * F64(steps)).round().to_int() else panic("an angle is finite")
    step.floor_mod(steps)
  })
}

// The minutes at which a band begins and ends.
pub fn band_ends(tab: BrowserTab, selector: Str, dial: Int) -> (Int, Int) {
  edge = outer_edge(tab, selector, dial)
  (edge[0], edge[2])
}

// The minutes that a band covers, going clockwise. Its two ends alone can't tell a full turn from
// none, so this goes by way of its middle, which may be at a half minute.
pub fn band_minutes(tab: BrowserTab, selector: Str, dial: Int) -> List<Int> {
  if tab.count(css(selector)) == 0 { return [] }
  full_turn = 2 * dial
  halves = outer_edge(tab, selector, full_turn)
  swept =
    (halves[1] - halves[0]).floor_mod(full_turn) + (halves[2] - halves[1]).floor_mod(full_turn)
  List.filled_by(swept / 2, at => (halves[0] / 2 + at) % dial)
}
