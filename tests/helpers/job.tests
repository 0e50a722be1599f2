// A design with its settings, and the settings that most tests use.

import /fillstitch { fabric_for, plan, plan_cut }
import /src/design { Cutting, Fabric, Shape }
import /src/machine { Command, Machine }

pub const felt = fabric_for(:felt)
pub const usual = Cutting { overlap: 1_000, least_width: 6_000 }

pub data Job { shapes: List<Shape>, fabric: Fabric, machine: Machine, cutting: Cutting = usual }

pub fn Job.run(self) -> List<Command> { plan(@shapes, @fabric, @machine) }

pub fn Job.cut_run(self) -> List<Command> { plan_cut(@shapes, @fabric, @machine, @cutting) }
