// Checks that what's written once isn't copied or spelled again for each use.

import drawing { Drawing, Group, Shape, Style }
import sim

const black = Style { fill: :color(0) }

fn border(size: Size) -> Shape {
  Shape.polygon(List.filled_by(size, at => (F64(at).cos() * 100, F64(at).sin() * 100)))
}

test "100 groups that share a long clip take less memory than 100 documents of it" {
  clip = border(1000)
  var map = Drawing.new(), size = 0
  used = sim.bytes_allocated(() => {
    for _ in 0..100 {
      map.group(Group { clip }, (edit layer) => layer.add(Shape.circle(0, 0, 5), black))
    }

    size = map.svg().size
  })

  expect used < 100 * size
}
