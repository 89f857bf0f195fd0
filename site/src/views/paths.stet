// Moves and repeats SVG paths. A page can hold hundreds of small plates, so each motif is worked
// out beforehand as a few long paths, and not drawn as many short ones.
//
// A path here is made of commands and absolute points, with spaces between, as in "M 0,0 L 5,-2".

pub fn placed(path: Str, scale: F64 = 1.0, turn: F64 = 0.0, x: F64 = 0.0, y: F64 = 0.0) -> Text {
  radians = turn.to_radians()
  (sin, cos) = (radians.sin() * scale, radians.cos() * scale)
  map_points(path, (across, down) => (x + across * cos - down * sin, y + across * sin + down * cos))
}

// Repeats the path at even steps around the middle of the plate.
pub fn around(count: Int, path: Str, turn: F64 = 0.0) -> Text {
  List.filled_by(count, step => placed(path, turn: turn + 360.0 * F64(step) / F64(count))).join(" ")
}

// Adds the path's reflection from left to right.
pub fn mirrored(path: Str) -> Text { "{path} {map_points(path, (x, y) => (-x, y))}" }

// A circle around the origin, as four curves.
pub const disc =
  "M 1,0 C 1,.55 .55,1 0,1 C -.55,1 -1,.55 -1,0 C -1,-.55 -.55,-1 0,-1 C .55,-1 1,-.55 1,0 Z"

fn map_points(path: Str, move: fn(F64, F64) -> (F64, F64)) -> Text {
  var words = List<Text>()
  for word in path.words() {
    if word.cut(',') is (x, some(y)) {
      (new_x, new_y) = move(coordinate(x), coordinate(y))
      words.push("{new_x.to_fixed(2)},{new_y.to_fixed(2)}")
    } else {
      words.push(word)
    }
  }

  words.join(" ")
}

fn coordinate(text: Str) -> F64 { text.to_float() else panic("a path has a bad coordinate") }

expect placed("M 1,2 L 3,4 Z", scale: 2.0, turn: 90.0, x: 10.0) == "M 6.00,2.00 L 2.00,6.00 Z"
expect around(2, "M 1,2") == "M 1.00,2.00 M -1.00,-2.00"
expect mirrored("M 1,2") == "M 1,2 M -1.00,2.00"
