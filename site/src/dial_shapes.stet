// The dial's geometry. Its center is (0, 0), and angles are in turns, clockwise from the top.
import ./rules/arcs { Arc }

const tau = 6.283185307179586

pub fn point(angle: F64, radius: F64) -> (F64, F64) {
  (radius * (angle * tau).sin(), -radius * (angle * tau).cos())
}

pub fn angle_at(x: F64, y: F64) -> F64 { x.atan2(-y) / tau }

// The shorter way round from one angle to another, so that a drag can pass any point of the dial.
pub fn swept(from: F64, to: F64) -> F64 { to - from - (to - from).round() }

pub fn middle(arc: Arc, dial: Int) -> F64 { (F64(arc.from) + F64(arc.length) / 2.0) / F64(dial) }

fn place(angle: F64, radius: Int) -> Text {
  (x, y) = point(angle, F64(radius))
  "{x.to_fixed(2)} {y.to_fixed(2)}"
}

// The outline of an arc between two radii. Each edge is drawn in halves, since one SVG arc can't
// go all the way round.
pub fn band(arc: Arc, dial: Int, inner: Int, outer: Int) -> Text {
  (from, to) = (F64(arc.from) / F64(dial), F64(arc.from + arc.length) / F64(dial))
  half = middle(arc, dial)
  (out, back) = ("A {outer} {outer} 0 0 1", "A {inner} {inner} 0 0 0")
  "M {place(from, outer)} {out} {place(half, outer)} {out} {place(to, outer)} "
    + "L {place(to, inner)} {back} {place(half, inner)} {back} {place(from, inner)} Z"
}

pub data Tick { key minute: Int, is_numbered: Bool }

// The minutes between ticks, and between those that have a number.
table tick_steps(dial: Int) -> (Int, Int) {
  1..=15      => (1, 1)
  16..=60     => (1, 5)
  61..=120    => (2, 10)
  121..=360   => (5, 30)
  361..=720   => (15, 60)
  721..=1440  => (30, 120)
  1441..=4320 => (60, 360)
  else        => (360, 1440)
}

pub fn ticks(dial: Int) -> List<Tick> {
  (step, numbered) = tick_steps(dial)
  List.filled_by(dial.ceil_div(step), count => {
    minute = count * step

    // A number just short of the top would run into the 0.
    Tick { minute, is_numbered: minute % numbered == 0 and (dial - minute) * 25 >= dial }
  })
}
