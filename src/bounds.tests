fn framed(left: F64, top: F64, right: F64, bottom: F64, margin: F64 = 0) -> (F64, F64, F64, F64) {
  bounds = Bounds { left, top, right, bottom }
  frame = frame_around(bounds, bounds, margin)
  (frame.x, frame.y, frame.width, frame.height)
}

test "a frame is rounded outward, more finely for a small drawing" {
  expect framed(0, 0, 120, 24) == (0, 0, 120, 24)
  expect framed(-0.5, 0.5, 120.25, 24.25) == (-1, 0, 122, 25)
  expect framed(0.25, 0, 12.01, 3) == (0.2, 0, 11.9, 3)
  expect framed(0, 0, 0.00123456, 0.001) == (0, 0, 0.00124, 0.001)
  expect framed(0, 0, 10, 10, margin: 2) == (-2, -2, 14, 14)
}

test "a frame has an area, even around a point or a line" {
  expect framed(0, 0, 0, 0) == (0, 0, 1, 1)
  expect framed(0, 5, 200, 5) == (0, 5, 200, 1)
}

test "a sum that rounds down costs one more step" {
  expect framed(0.1, 0, 0.8, 20) == (0.1, 0, 0.8, 20)
}

test "a frame that SVG can't hold is refused" {
  expect framed(0, 0, 1e39, 1) fails :too_large
  expect framed(-3e38, 0, 3e38, 1) fails :too_large
  expect framed(0, 0, 1, 1, margin: largest) fails :too_large
}

test "a frame is within two steps of its bounds" (at: i32, size: u32, places: u8) {
  unit = 0.1.powi(places % 12)
  (left, right) = (F64(at) * unit, (F64(at) + F64(size) + 1) * unit)
  (x, _, width, _) = framed(left, 0, right, 0)
  step = min((right - left) / 100, 1) * 1.01
  expect left - step <= x <= left and right <= x + width <= right + 2 * step
}
