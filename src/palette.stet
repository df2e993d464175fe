// The colours of verdicts. Clean pairs are cool, and dirty ones are warm, which also tells them
// apart for people who confuse red and green.
import shading { Rgb, srgb }
import ./verdicts { Order, Verdict }

// A colour as it's saved, in sRGB.
pub data Pixel { red: u8, green: u8, blue: u8 }

pub fn Pixel.css(self) -> Text { "#{@red.hex(2)}{@green.hex(2)}{@blue.hex(2)}" }

fn pixel_of(color: Rgb) -> Pixel {
  [red, green, blue, _] = color.opaque().to_packed().le_bytes()
  Pixel { red, green, blue }
}

// Lower orders are stronger, so they're brighter. Even the fifth has to stand out against the dark
// blue of the narrow margins that lie beside it.
const tints: [Rgb; 5] = [
  srgb(0xffe066),
  srgb(0xf9a03f),
  srgb(0xec5b38),
  srgb(0xc92a52),
  srgb(0x8a1c5c),
]

pub fn tint(order: Order) -> Pixel { pixel_of(tints[order - 1]) }

const narrow = srgb(0x0f3057)
const middling = srgb(0x1e9cc0)
const wide = srgb(0xe6fff8)

// The shade for a margin that's this fraction of the widest. Colours mix as light does, and the eye
// notices the first of the white the most, so that's added slowly.
pub fn shade(fraction: F32) -> Pixel {
  if fraction < 0.5 { return pixel_of(narrow.mix(middling, fraction * 2)) }

  beyond = fraction * 2 - 1
  pixel_of(middling.mix(wide, beyond * (0.3 + 0.7 * beyond)))
}

pub fn pixel_for(verdict: Verdict, widest_margin: Int) -> Pixel {
  match verdict {
    :clean(margin) => shade(F32(margin) / F32(widest_margin))
    :dirty(order) => tint(order)
  }
}
