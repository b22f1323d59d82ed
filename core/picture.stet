// Pixels and frames of linear light.

// Light is counted in thousandths of a nit, and any u32 is valid. A pixel with `100 * nit` in all
// three channels is a white of 100 nits.
pub const nit = 1000

pub data Pixel { red: u32, green: u32, blue: u32 }

pub fn Pixel.gray(light: u32) -> Pixel { Pixel { red: light, green: light, blue: light } }

// The light of the strongest channel. The curve goes by this and not by luminance, since a pure
// blue has little luminance even when it's past the panel's peak.
pub fn Pixel.level(self) -> u32 {
  claim result >= @red and result >= @green and result >= @blue
  claim result == @red or result == @green or result == @blue

  max(@red, max(@green, @blue))
}

// One plane for each channel. No pixel depends on its neighbors, so a frame needs no width.
pub data Frame { red: List<u32>, green: List<u32>, blue: List<u32> }
  where red.size > 0 and green.size == red.size and blue.size == red.size

pub type InvalidFrame = empty | uneven_planes

InvalidFrame is Shown {
  fn text(self) -> Text {
    match self {
      :empty => "a frame needs at least one pixel"
      :uneven_planes => "a frame's three planes have to be the same size"
    }
  }
}

pub fn Frame.new(take red: List<u32>, take green: List<u32>, take blue: List<u32>) -> Frame
    fails InvalidFrame {
  if green.size != red.size or blue.size != red.size { fail :uneven_planes }
  if red.is_empty() { fail :empty }
  Frame { red, green, blue }
}

pub fn Frame.of_pixels(pixels: [Pixel]) -> Frame fails InvalidFrame {
  Frame.new(
    pixels.map(pixel => pixel.red),
    pixels.map(pixel => pixel.green),
    pixels.map(pixel => pixel.blue),
  )
}

pub fn Frame.pixel_count(self) -> Size { @red.size }

pub fn Frame.pixel(self, index: Size) -> Pixel {
  require index < @red.size

  Pixel { red: @red[index], green: @green[index], blue: @blue[index] }
}

pub spec fn Frame.pixels(self) -> [Pixel] { pixels_of(@red, @green, @blue) }

pub spec fn pixel_at(red: [u32], green: [u32], blue: [u32], i: Int) -> Pixel {
  require 0 <= i < red.size, i < green.size, i < blue.size

  Pixel { red: red[i], green: green[i], blue: blue[i] }
}

pub spec fn pixels_of(red: [u32], green: [u32], blue: [u32]) -> [Pixel] {
  opaque

  require green.size == red.size, blue.size == red.size
  claim result.size == red.size
  claim every i in 0..red.size {
    result[i] == Pixel { red: red[i], green: green[i], blue: blue[i] }
  }

  range_list(0, red.size).map(i => Pixel { red: red[i], green: green[i], blue: blue[i] })
}

pub spec fn highest_level(pixels: [Pixel]) -> u32 {
  opaque

  claim every pixel in pixels { pixel.level() <= result }
  claim result == 0 or any pixel in pixels { pixel.level() == result }

  last = pixels.last() else return 0
  max(highest_level(pixels[..pixels.size - 1]), last.level())
}

pub proof fn pixels_of_part(red: [u32], green: [u32], blue: [u32], start: Int, end: Int) {
  require green.size == red.size, blue.size == red.size, 0 <= start <= end <= red.size
  claim pixels_of(red[start..end], green[start..end], blue[start..end])
    == pixels_of(red, green, blue)[start..end]
}
