// The small pictures in the panel and the report.
import browser
import ../rules/braid { Braid }
import ../rules/heads { Head }
import ./brush { clay, glaze, head_color, xy }
import ./faces { Face, paint_face }
import ./hound
import ./scene

const pitch = 38.0

pub fn paint_portrait(canvas: HTMLCanvasElement, face: Face) {
  brush = scene.brush_for(canvas, 100.0, 100.0) else return
  brush.dot(clay, 50.0, 50.0, 50.0)
  hound.strand(brush, face.head, "M42 56Q34 78 44 99")
  brush.at(xy(43.0, 55.0), () => paint_face(brush, face, 0.5), size: 0.92)
}

// The braid laid out straight, from the collar on the left to the three heads on the right.
pub fn paint_braid(canvas: HTMLCanvasElement, braid: Braid) {
  brush = scene.brush_for(canvas, 300.0, 64.0) else return
  brush.at(xy(18.0, 32.0), () => {
    // On the bank the braid runs leftward. This flip keeps the same head on top as it is there.
    brush.pen.scale(1, -1)
    knot = pitch * F64(braid.crossings.size)
    for head in Head.all {
      y = hound.lane_offset(braid.lane(head))
      hound.strand(brush, head, "M{knot} {y}H262")
    }

    hound.paint_braid(brush, braid, pitch)
    hound.paint_collar(brush)
  })

  for head in Head.all {
    center = xy(284.0, 32.0 - hound.lane_offset(braid.lane(head)))
    brush.dot(head_color(head), center.x, center.y, 7.5)
    brush.write(glaze, 12.0, "{Int(head) + 1}", center)
  }
}
