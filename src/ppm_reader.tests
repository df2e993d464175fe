// Reads a PPM back, for tests.
import codec

// Its pixels' colours in hex, row by row. It has to be of this size.
pub fn read_pixels(image: [u8], width: Int, height: Int) -> List<Text> {
  pixels = image.strip_prefix("P6\n{width} {height}\n255\n") else panic("the header is wrong")
  expect pixels.size == 3 * width * height
  pixels.chunks(3).map(pixel => codec.hex(pixel))
}
