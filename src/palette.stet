// The colours of verdicts. Clean pairs are cool, and dirty ones are warm, which also tells them
// apart for people who confuse red and green.
import shading { Rgb, srgb }
import ./planes { Plane }
import ./studies { is_grey_spec, study_at }
import ./verdicts { Margin, Order, Verdict }

// A colour as it's saved, in sRGB.
pub data Pixel { red: u8, green: u8, blue: u8 }

pub fn Pixel.css(self) -> Text { "#{@red.hex(2)}{@green.hex(2)}{@blue.hex(2)}" }

fn pixel_of(color: Rgb) -> Pixel {
  [red, green, blue, _] = color.opaque().to_packed().le_bytes()
  Pixel { red, green, blue }
}

fn Pixel.brightness(self) -> Int { Int(@red) + Int(@green) + Int(@blue) }

// A proof can't follow the conversion to sRGB. So every colour is worked out as the program is
// built, and the build fails if one doesn't fit these types.
type Warm = Pixel where it.red > it.blue
type Cool = Pixel where it.blue > it.red

// Lower orders are stronger, so they're brighter. Even the fifth has to stand out against the dark
// blue of the narrow margins that lie beside it.
const tints: [Warm; 5] = [
  pixel_of(srgb(0xffe066)),
  pixel_of(srgb(0xf9a03f)),
  pixel_of(srgb(0xec5b38)),
  pixel_of(srgb(0xc92a52)),
  pixel_of(srgb(0x8a1c5c)),
]

pub fn tint(order: Order) -> Pixel { tints[order - 1] }

const narrow = srgb(0x0f3057)
const middling = srgb(0x1e9cc0)
const wide = srgb(0xe6fff8)

// The colour for a margin that's this fraction of the widest. Colours mix as light does, and the
// eye notices the first of the white the most, so that's added slowly.
fn blend(fraction: F32) -> Pixel {
  if fraction < 0.5 { return pixel_of(narrow.mix(middling, fraction * 2)) }

  beyond = fraction * 2 - 1
  pixel_of(middling.mix(wide, beyond * (0.3 + 0.7 * beyond)))
}

// There are enough steps that neighbours differ by at most 1 in each of red, green and blue.
const steps = 4096

type Scale = List<Cool>
  where it.size == steps + 1
    and every i in 1..it.size { it[i - 1].brightness() <= it[i].brightness() }

const scale: Scale = List.filled_by(steps + 1, step => blend(F32(step) / F32(steps)))

// The shade that's `part` of the way along a scale from 0 to `whole`.
pub fn shade(part: Int, whole: Int) -> Pixel {
  require 0 <= part <= whole, whole > 0

  scale[steps.mul_div(part, whole, :half_even) else never]
}

pub fn pixel_for(verdict: Verdict, widest_margin: Int) -> Pixel {
  require if verdict is :clean(margin) { margin <= widest_margin }
  claim never panics

  match verdict {
    :clean(margin) => shade(margin, widest_margin)
    :dirty(order) => tint(order)
  }
}

// It's neither warm nor cool, and far from both ends of the scale.
pub const grey = Pixel { red: 0x80, green: 0x80, blue: 0x80 }

// A clean pair that clashes or has a two-signal hit is grey, and any other has its verdict's
// colour.
pub fn pixel_at(plane: Plane, x: Int, y: Int, widest_margin: Int) -> Pixel {
  require 0 <= y < plane.rows.size, 0 <= x < plane.rows[y].size
  require if plane.rows[y][x] is :clean(margin) { margin <= widest_margin }
  claim (result == grey) == is_grey_spec(plane, x, y)
  claim result == grey or result == pixel_for(plane.rows[y][x], widest_margin)
  claim if result == grey { plane.rows[y][x] is :clean(_) }
  claim never panics

  if study_at(plane, x, y).is_grey() { return grey }
  pixel_for(plane.rows[y][x], widest_margin)
}

// This holds even if the two pixels are in different pictures.
pub proof fn dirty_never_looks_clean(order: Order, margin: Margin, widest: Int, other_widest: Int) {
  require margin <= widest
  claim pixel_for(:dirty(order), other_widest) != pixel_for(:clean(margin), widest)
}

pub proof fn each_order_has_its_own_tint(a: Order, b: Order, widest: Int) {
  require a != b
  claim pixel_for(:dirty(a), widest) != pixel_for(:dirty(b), widest)
}

pub proof fn wider_is_never_darker(narrower: Margin, wider: Margin, widest: Int) {
  require narrower <= wider <= widest
  claim pixel_for(:clean(narrower), widest).brightness()
    <= pixel_for(:clean(wider), widest).brightness()
}
