// Sizes and places in whole pixels. Coordinates name the lines between pixels, counted right and
// down from the image's top left corner, so a rectangle's bottom is its top plus its height.
import ./notation { is_pixel_count, is_position, typed_point, typed_rect, typed_size }

// The spec gives no limit. This one lets a sum of a few numbers fit an Int, and a product an i128.
pub const max_number = 1_000_000_000_000_000_000

pub type Pixels = Int where 1 <= it <= max_number
pub type Coordinate = Int where -max_number <= it <= max_number

// A crop that can leave the image may have to be as tall as the product of two numbers that were
// typed. This leaves room above that.
pub const max_extent: i128 = 2 * i128(max_number) * max_number
pub type Extent = i128 where 0 <= it <= max_extent

pub data Dimensions { width: Pixels, height: Pixels }
pub data Point { x: Coordinate, y: Coordinate }
pub data Rect { left: Coordinate, top: Coordinate, width: Pixels, height: Pixels }

// A rectangle of any size, anywhere. A claim that no crop exists has to cover all of these, since
// one that only covered Rects could blame a requirement for the program's own limit.
pub spec data Region { left: Int, top: Int, width: Int, height: Int } where width > 0, height > 0

pub spec fn Rect.region(self) -> Region {
  Region { left: @left, top: @top, width: @width, height: @height }
}

pub fn Rect.right(self) -> Int { @left + @width }
pub fn Rect.bottom(self) -> Int { @top + @height }

// A point on an edge counts as inside.
pub fn Rect.has(self, point: Point) -> Bool {
  @left <= point.x <= @right() and @top <= point.y <= @bottom()
}

pub fn Dimensions.holds(self, rect: Rect) -> Bool {
  0 <= rect.left and rect.right() <= @width and 0 <= rect.top and rect.bottom() <= @height
}

pub Dimensions is Shown {
  fn text(self) -> Text { "{@width}x{@height}" }
}

pub Dimensions is FromText {
  misfit = "must be WIDTHxHEIGHT in whole pixels, from 1 to 10^18, such as 3000x4000"

  fn read(text: Str) -> Dimensions? {
    claim if result is some(size) { typed_size(text) == (size.width, size.height) }
    claim (result is not none)
      == (typed_size(text) is some((width, height))
        and is_pixel_count(width)
        and is_pixel_count(height))

    (width, some(height)) = text.cut('x') else return none
    Dimensions { width: try read_pixels(width), height: try read_pixels(height) }
  }
}

pub Point is Shown {
  fn text(self) -> Text { "{@x},{@y}" }
}

pub Point is FromText {
  misfit = "must be X,Y in whole pixels, up to 10^18, such as 1500,1550"

  fn read(text: Str) -> Point? {
    claim if result is some(point) { typed_point(text) == (point.x, point.y) }
    claim (result is not none)
      == (typed_point(text) is some((x, y)) and is_position(x) and is_position(y))

    (x, some(y)) = text.cut(',') else return none
    Point { x: try read_coordinate(x), y: try read_coordinate(y) }
  }
}

const signs = ascii_set("+-")

pub spec fn spells(text: [u8], rect: Rect) -> Bool {
  typed_rect(text) is some(typed)
    and (typed.left, typed.top) == (rect.left, rect.top)
    and (typed.width, typed.height) == (rect.width, rect.height)
}

// A rectangle is written as ImageMagick's -crop takes it.
pub Rect is Shown {
  fn text(self) -> Text { "{@width}x{@height}{with_sign(@left)}{with_sign(@top)}" }
}

pub Rect is FromText {
  misfit = "must be WIDTHxHEIGHT+LEFT+TOP in whole pixels, up to 10^18, such as 1000x1400+1000+900"

  fn read(text: Str) -> Rect? {
    claim if result is some(rect) { spells(text, rect) }
    claim (result is not none)
      == (typed_rect(text) is some(typed)
        and is_pixel_count(typed.width)
        and is_pixel_count(typed.height)
        and is_position(typed.left)
        and is_position(typed.top))

    left_at = try text.find_in(signs)
    top_at = try text.bytes.find_last_where(byte => signs.has(byte))
    size = try Dimensions.read(try text.slice(0, left_at))
    left = try read_coordinate(try text.slice(left_at, top_at))
    top = try read_coordinate(try text.slice(top_at, text.size))
    Rect { left, top, width: size.width, height: size.height }
  }
}

fn read_pixels(text: Str) -> Pixels? { Pixels.of(try text.parse_digits(10)) }
fn read_coordinate(text: Str) -> Coordinate? { Coordinate.of(try text.to_int()) }

fn with_sign(edge: Coordinate) -> Text {
  if edge < 0 { "{edge}" } else { "+{edge}" }
}
