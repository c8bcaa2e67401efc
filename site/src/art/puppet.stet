// The parts of the dog's pose that matter only to the picture, and that lag a little behind the
// rules.
import ../rules/heads { Head }
import ../rules/shift { Shift }
import ../rules/vector { Vector, polar }
import ../rules/work

// A side runs from -1, for facing left, to 1. On the way, a shape turns edge on like a paper
// puppet.
pub data Puppet {
  body_side: F64 = -1.0,
  head_sides: [F64; 3] = [-1.0, -1.0, -1.0],
  gazes: [Vector; 3] = [Vector { x: -1.0 }; 3],
}

pub fn Puppet.follow(edit self, shift: Shift) {
  @body_side = turned(@body_side, shift.dog.body.facing.cos())
  for head in Head.all {
    i = Int(head)
    @gazes[i] = @gazes[i].toward(gaze(shift, head), 0.2)
    @head_sides[i] = turned(@head_sides[i], @gazes[i].x)
  }
}

fn gaze(shift: Shift, head: Head) -> Vector {
  along_neck = polar(shift.dog.direction(head), 1.0)
  point = work.aim(shift, head).point else return along_neck
  ((point - shift.dog.position(head)).with_length(2.0) + along_neck * 0.5).with_length(1.0)
}

// Something that points nearly straight up or down keeps the side that it has.
fn turned(side: F64, across: F64) -> F64 {
  way = if across.abs() > 0.2 { across } else { side }
  (side + (if way > 0.0 { 0.19 } else { -0.19 })).clamp(-1.0, 1.0)
}
