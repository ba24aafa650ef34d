test "a PPM has its rows from the top, in sRGB" {
  var canvas = Canvas(3, 2, shading.white)
  canvas.fill(Rect { left: 1, top: 0, width: 2, height: 1 }, shading.srgb(0x102030))
  canvas.paint(0, 1, shading.black, 0.5)
  pixels: [u8; 18] = [
    255, 255, 255, 16, 32, 48, 16, 32, 48, 188, 188, 188, 255, 255, 255, 255, 255, 255,
  ]
  expect canvas.to_ppm() == concat(["P6\n3 2\n255\n", pixels])
}
