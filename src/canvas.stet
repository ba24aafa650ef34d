// A picture that's painted in linear light, and saved as a PPM.
import shading { Rgb }

pub data Rect { left: Int, top: Int, width: Size, height: Size }

pub type Canvas { pub readonly width: Size, pub readonly height: Size, pixels: List<Rgb> }

pub fn Canvas.new(width: Size, height: Size, background: Rgb) -> Canvas {
  Canvas { width, height, pixels: List.filled(width * height, background) }
}

pub fn Canvas.pixel(self, x: Int, y: Int) -> Rgb {
  require 0 <= x < @width, 0 <= y < @height

  @pixels[y * @width + x]
}

pub fn Canvas.paint(edit self, x: Int, y: Int, color: Rgb, opacity: F32 = 1) {
  mixed = @pixel(x, y).mix(color, opacity)
  @pixels[y * @width + x] = mixed
}

pub fn Canvas.fill(edit self, area: Rect, color: Rgb, opacity: F32 = 1) {
  for y in area.top..area.top + area.height {
    for x in area.left..area.left + area.width { @paint(x, y, color, opacity) }
  }
}

pub fn Canvas.to_ppm(self) -> List<u8> {
  var ppm = copy "P6\n{@width} {@height}\n255\n".bytes
  for pixel in @pixels { ppm.extend(pixel.opaque().to_packed().le_bytes()[..3]) }
  ppm
}
