// Helpers for the tests in this folder, which name navy as the cloth's color.

import random { Rng }

import ../helpers/draw { pick }
import ../helpers/job { felt, usual }
import ../models/cloth { Thread }
import /fillstitch { fabric_for, plan, plan_cut }
import /src/design { Cloth, Fabric, Shape }
import /src/drawing { box, workshop }

pub const navy: u32 = 1
pub const gold: u32 = 2
pub const white: u32 = 3
pub const red: u32 = 4

pub const navy_felt = Fabric { ..felt, color: navy }

pub fn square(color: u32, side: Int, x: Int = 0) -> Shape {
  Shape { color, outline: box(x - side / 2, -side / 2, x + side / 2, side / 2) }
}

// Says that the run is the one for just these shapes with no color named, whether it's cut or not.
pub fn sews_only(indexes: [Int], shapes: [Shape], fabric: Fabric = navy_felt) -> Bool {
  (sewn, plain) = (indexes.map(index => shapes[index]), Fabric { ..fabric, color: none })
  plan(shapes, fabric, workshop) == plan(sewn, plain, workshop)
    and plan_cut(shapes, fabric, workshop, usual) == plan_cut(sewn, plain, workshop, usual)
}

pub fn random_navy_cloth(edit rng: Rng) -> Fabric {
  Fabric { ..fabric_for(pick(edit rng, Cloth.all)), color: navy }
}

// Returns the thread on the cloth, or none if navy is sewn.
pub fn threads_if_left(shapes: [Shape], fabric: Fabric) -> List<Thread>? {
  threads = cloth.threads_of(plan(shapes, fabric, workshop))
  if threads.any(thread => thread.color == navy) { none } else { threads }
}
