// The paper that the designer prints on, and how large the names are to be.

pub type Millimeters = Int where 100 <= it <= 2000
pub type NameSize = Int where 6 <= it <= 24  // in points

pub const usual_name_size = 8

// From the smallest to the largest.
pub table Format | short: Millimeters | long: Millimeters {
  a5             | 148                | 210
  a4             | 210                | 297
  a3             | 297                | 420
  a2             | 420                | 594
  a1             | 594                | 841
  a0             | 841                | 1189
}

pub type Orientation = portrait | landscape

// A sheet of paper, and which way it's turned.
pub type Paper = standard(Format, Orientation) | custom(width: Millimeters, height: Millimeters)

// What a `paper:` line asks for.
pub type PaperChoice = exactly(Paper) | either_way(Format)

pub data Printing { network_paper: PaperChoice, route_paper: PaperChoice, name_size: NameSize }

// Reads `A3`, `A3 landscape` or `600x400`, in either case.
pub fn PaperChoice.parse(text: Str) -> PaperChoice? {
  lower = text.lower_ascii()
  if lower.cut('x') is (width, some(height)) {
    return :exactly(:custom(try millimeters(width), try millimeters(height)))
  }

  (name, rest) = lower.cut(' ')
  format = try Format.from_name(name)
  way = rest else return :either_way(format)
  :exactly(:standard(format, try Orientation.from_name(way)))
}

fn millimeters(digits: Str) -> Millimeters? { Millimeters.of(try digits.parse_digits(10)) }

pub fn parse_name_size(digits: Str) -> NameSize? { NameSize.of(try digits.parse_digits(10)) }

// The width and the height.
pub fn Paper.millimeters(self) -> (Millimeters, Millimeters) {
  match self {
    :standard(format, :portrait) => (format.short, format.long)
    :standard(format, :landscape) => (format.long, format.short)
    :custom(width, height) => (width, height)
  }
}

pub fn Paper.describe(self) -> Text {
  match self {
    :standard(format, orientation) => "{format.name.upper_ascii()} {orientation.name}"
    :custom(width, height) => "{width}x{height} mm"
  }
}
