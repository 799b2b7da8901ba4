test "sizes, points and rectangles are read from text" {
  expect Dimensions.read("3000x4000") == Dimensions { width: 3000, height: 4000 }
  expect Point.read("15,-2") == Point { x: 15, y: -2 }
  expect Rect.read("10x14+3+9") == Rect { left: 3, top: 9, width: 10, height: 14 }
  expect Rect.read("10x14-3-9") == Rect { left: -3, top: -9, width: 10, height: 14 }
}

test "what's printed reads back the same" (size: Dimensions, point: Point, rect: Rect) {
  expect Dimensions.read("{size}") == size
  expect Point.read("{point}") == point
  expect Rect.read("{rect}") == rect
}

test "a malformed size is refused" {
  text = each("", "3", "3x", "x4", "0x4", "3x-4", "3.5x4", "3x4x5", "1000000000000000001x4")
  expect Dimensions.read(text) is none
}

test "a malformed point is refused" {
  expect Point.read(each("", "3", "3,", "3,4,5", "3.5,4", "1000000000000000001,4")) is none
}

test "a malformed rectangle is refused" {
  text = each("", "3x4", "3x4+1", "3x4+1+", "3x4+1+2+3", "3x4+-1+2", "0x4+1+2", "+1+2", "3x4+é+2")
  expect Rect.read(text) is none
}

test "a rectangle has the points on its edges, and none beyond them" {
  rect = Rect { left: 2, top: 3, width: 4, height: 5 }
  x = each(0..9)
  y = each(0..10)
  expect rect.has(Point { x, y }) == (x is 2..=6 and y is 3..=8)
}

test "a rectangle's left and top go up to 10^18 either way, and no further" {
  sign = each("+", "-")
  expect Rect.read("3x4{sign}1000000000000000000{sign}1000000000000000000") is not none
  expect Rect.read("3x4{sign}1000000000000000001+0") is none
  expect Rect.read("3x4+0{sign}1000000000000000001") is none
}
