// Checks that what's written once isn't copied or spelled again for each use.

import drawing { Drawing, Gradient, Group, Shape, Stop, Stroke, Style, Transform }
import sim

const black_fill = Style { fill: :color(0) }

fn border(size: Size) -> Shape {
  Shape.polygon(List.filled_by(size, at => (F64(at).cos() * 100, F64(at).sin() * 100)))
}

test "100 groups that share a long clip take less memory than 100 documents of it" {
  clip = border(1000)
  var map = Drawing.new(), size = 0
  used = sim.bytes_allocated(() => {
    for _ in 0..100 {
      map.group(Group { clip }, (edit layer) => layer.add(Shape.circle(0, 0, 5), black_fill))
    }

    size = map.svg().size
  })

  expect used < 100 * size
}

type Use = clip | placed_clip | fill | level_line

// Returns the bytes that it takes to use one definition `count` times, and write the document.
fn bytes_for(use: Use, size: Size, count: Size) -> Int {
  (clip, dot) = (border(size), Shape.circle(0, 0, 5))
  ramp = Gradient.linear(Stop.evenly(List.filled_by(size, rgb => rgb)))
  var clipped = Drawing.new(), picture = Drawing.new()
  clipped.group(Group { clip }, (edit layer) => layer.add(copy dot, black_fill))
  sim.bytes_allocated(() => {
    for index in 0..count {
      y = F64(index)
      match use {
        :clip => picture.group(Group { clip }, (edit layer) => layer.add(copy dot, black_fill))
        :placed_clip => picture.place(clipped, Group { transform: Transform.translate(0, y) })
        :fill => picture.add(dot, Style { fill: :gradient(ramp) })
        :level_line =>
          picture.add(Shape.line(0, y, 9, y), Style { stroke: Stroke { paint: :gradient(ramp) } })
      }
    }

    _ = picture.svg()
  })
}

// The limit is less than one copy of the larger definition, and leaves room for buffers that grow.
test "one more use of a definition takes about the same memory, however large that is" {
  use = each(Use.all)
  small = bytes_for(use, 3, 60) - bytes_for(use, 3, 10)
  large = bytes_for(use, 500, 60) - bytes_for(use, 500, 10)
  expect (large - small) / 50 < 4 * 500
}
