// Reads a drawn path back, so that tests can ask where it goes.

pub data Corner { x: Int, y: Int }

// The corners of a path that's made of M, L and V.
pub fn corners_of(path: Str) -> List<Corner> {
  var corners = List<Corner>()
  for step in path.replace("L", ",L ").replace("V", ",V ").replace("M", "M ").split(',') {
    corner = match (step.words().list(), corners.last()) {
      (["M", x, y], none) | (["L", x, y], some(_)) => Corner { x: number(x), y: number(y) }
      (["V", y], some(above)) => Corner { x: above.x, y: number(y) }
      else => panic("a path should be one unbroken line")
    }

    corners.push(corner)
  }

  corners
}

fn number(text: Str) -> Int { text.to_int() else panic("a path should have whole numbers") }

// Whether it's between the two, and less than a unit above or below the line that joins them.
pub fn Corner.lies_on(self, a: Corner, b: Corner) -> Bool {
  off = (@y - a.y) * (b.x - a.x) - (b.y - a.y) * (@x - a.x)
  min(a.x, b.x) <= @x <= max(a.x, b.x) and off.abs() < (b.x - a.x).abs()
}

expect corners_of("M1 2V5L-3 6").map(it => (it.x, it.y)) == [(1, 2), (1, 5), (-3, 6)]

test "a corner that's off a line, or past its end, doesn't lie on it" {
  (a, b) = (Corner { x: 10, y: 0 }, Corner { x: 0, y: 20 })
  expect corners_of("M5 10V11L-1 22").map(it => it.lies_on(a, b)) == [true, false, false]
}
