// A design with its settings, and the settings that most tests use.

import /fillstitch { fabric_for, plan, plan_cut }
import /src/design { Cutting, Fabric, Shape }
import /src/machine { Command, Machine }
import /tests/models/cloth { Thread }

pub const felt = fabric_for(:felt)
pub const usual = Cutting { overlap: 1_000, least_width: 6_000 }

pub data Job { shapes: List<Shape>, fabric: Fabric, machine: Machine, cutting: Cutting = usual }

pub fn Job.run(self) -> List<Command> { plan(@shapes, @fabric, @machine) }

pub fn Job.cut_run(self) -> List<Command> { plan_cut(@shapes, @fabric, @machine, @cutting) }

// Returns the top stitching, without its turns and locks. Shapes of one color have to share a
// direction.
pub fn Job.rows_in(self, run: [Command]) -> List<Thread> {
  cloth.threads_of(run).filter(thread => {
    shape = @shapes.first_where(each => each.color == thread.color) else panic("it's of some shape")
    thread.purpose is :fill and thread.is_along(shape.angle)
  })
}
