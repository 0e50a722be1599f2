// Turns outlined shapes into a run of embroidery stitches. All lengths are in micrometers.

import ./src/bridge
import ./src/design { Cloth, Cutting, Fabric, Shape, Underlay }
import ./src/fill
import ./src/hiding
import ./src/layers
import ./src/machine { Command, Machine, is_in_hoop, is_safe }
import ./src/needle { Needle }
import ./src/patch { Patch, Spot }
import ./src/sparing
import ./src/underlay

// Why a design was refused. Each case holds the index of the shape that's at fault.
pub type Problem = outside_hoop(Size) | nothing_to_sew(Size)

// Returns settings to start from. The more a cloth gives, the more allowance and underlay it needs.
export fn fabric_for(cloth: Cloth) -> Fabric {
  match cloth {
    :canvas => Fabric { pull: 150, underlay: Underlay { spacing: 3_000, inset: 400 } }
    :felt => Fabric { pull: 200, underlay: Underlay { spacing: 2_500, inset: 400 } }
    :pique => Fabric { pull: 350, underlay: Underlay { spacing: 2_000, inset: 500 } }
    :fleece => Fabric { pull: 450, underlay: Underlay { spacing: 1_500, inset: 600 } }
  }
}

// Returns the commands that sew the shapes, starting from the middle of the hoop. Where shapes
// overlap, the later one is on top. Those of the fabric's color are left to the cloth, if it can
// take their place.
export fn plan(shapes: [Shape], fabric: Fabric, machine: Machine) -> List<Command> fails Problem {
  claim if succeeds { is_safe(result, machine) }
  claim if succeeds and result.last() is some(command) { command.action is not :stitch(_) }

  // Every row of every shape is sewn, in that shape's color, unless it may be left to the cloth.
  claim if succeeds {
    every shape in shapes {
      sparing.may_be_left(shape, fabric)
        or every piece in patch.patches_of(shape, fabric, machine) { piece.is_sewn_in(result) }
    }
  }

  // So is every row of one that the cloth turns out not to stand in for.
  claim if succeeds {
    whole = shapes.map(shape => patch.patches_of(shape, fabric, machine))
    every index in sparing.shapes_to_sew(shapes, whole, fabric, machine) {
      every piece in whole[index] { piece.is_sewn_in(result) }
    }
  }

  claim if succeeds and every shape in shapes { sparing.may_be_left(shape, fabric) } {
    result.is_empty()
  }

  // A refusal names the first shape that leaves the hoop, or else the first that has no rows.
  claim (fails :outside_hoop(_)) == any shape in shapes { leaves_hoop(shape, machine) }
  claim if fails :outside_hoop(index) {
    index < shapes.size and every i in 0..=index { leaves_hoop(shapes[i], machine) == (i == index) }
  }

  claim if fails :nothing_to_sew(index) {
    index < shapes.size and every i in 0..=index {
      patch.patches_of(shapes[i], fabric, machine).is_empty() == (i == index)
    }
  }

  claim if succeeds {
    every shape in shapes { not patch.patches_of(shape, fabric, machine).is_empty() }
  }

  whole = whole_patches(shapes, fabric, machine)
  indexes = sparing.shapes_to_sew(shapes, whole, fabric, machine)
  run_of(indexes.map(index => whole[index]), fabric, machine)
}

// Like `plan`, but leaves out the stitching that later shapes hide. It refuses the same designs.
export fn plan_cut(
  shapes: [Shape],
  fabric: Fabric,
  machine: Machine,
  cutting: Cutting,
) -> List<Command> fails Problem {
  claim if succeeds { is_safe(result, machine) }
  claim if succeeds and result.last() is some(command) { command.action is not :stitch(_) }

  // Every row that remains is sewn.
  claim if succeeds {
    whole = shapes.map(shape => patch.patches_of(shape, fabric, machine))
    indexes = sparing.shapes_to_sew(shapes, whole, fabric, machine)
    (sewn, patches) = (indexes.map(index => shapes[index]), indexes.map(index => whole[index]))
    every pieces in hiding.leave_out_hidden(sewn, patches, fabric, machine, cutting) {
      every piece in pieces { piece.is_sewn_in(result) }
    }
  }

  // That's all the rows of a shape that's marked to be sewn whole, or that has no dense fill after
  // it and may not be left to the cloth.
  claim if succeeds {
    every i, shape in shapes {
      if hiding.is_kept_whole(shapes, i, machine) and not sparing.may_be_left(shape, fabric) {
        every piece in patch.patches_of(shape, fabric, machine) { piece.is_sewn_in(result) }
      }
    }
  }

  claim if succeeds and every shape in shapes { sparing.may_be_left(shape, fabric) } {
    result.is_empty()
  }

  // Refusals are judged on the shapes as they're given.
  claim (fails :outside_hoop(_)) == any shape in shapes { leaves_hoop(shape, machine) }
  claim if fails :outside_hoop(index) {
    index < shapes.size and every i in 0..=index { leaves_hoop(shapes[i], machine) == (i == index) }
  }

  claim if fails :nothing_to_sew(index) {
    index < shapes.size and every i in 0..=index {
      patch.patches_of(shapes[i], fabric, machine).is_empty() == (i == index)
    }
  }

  claim if succeeds {
    every shape in shapes { not patch.patches_of(shape, fabric, machine).is_empty() }
  }

  whole = whole_patches(shapes, fabric, machine)

  // This comes before cutting, since a shape that's left to the cloth hides nothing.
  indexes = sparing.shapes_to_sew(shapes, whole, fabric, machine)
  (sewn, patches) = (indexes.map(index => shapes[index]), indexes.map(index => whole[index]))
  prove every at, index in indexes {
    if hiding.is_kept_whole(shapes, index, machine) { hiding.is_kept_whole(sewn, at, machine) }
  }

  remains = hiding.leave_out_hidden(sewn, patches, fabric, machine, cutting)
  prove every i, shape in shapes {
    if hiding.is_kept_whole(shapes, i, machine) and not sparing.may_be_left(shape, fabric) {
      any pieces in remains { identical(pieces, patch.patches_of(shape, fabric, machine)) }
    }
  }

  run_of(remains, fabric, machine)
}

// Returns a list for each shape.
fn whole_patches(shapes: [Shape], fabric: Fabric, machine: Machine) -> List<List<Patch>>
    fails Problem {
  claim if succeeds {
    result.size == shapes.size and hiding.are_for(result, machine) and every i, shape in shapes {
      identical(result[i], patch.patches_of(shape, fabric, machine))
    }
  }

  if shapes.find_where(shape => shape.outline.any(point => not machine.reaches(point)))
      is some(index) {
    fail :outside_hoop(index)
  }

  var patches = List<List<Patch>>()
  for index, shape in shapes {
    invariant patches.size == index and hiding.are_for(patches, machine)
    invariant every i in 0..index {
      not patches[i].is_empty()
        and identical(patches[i], patch.patches_of(shapes[i], fabric, machine))
    }

    pieces = patch.patches_of(shape, fabric, machine)
    if pieces.is_empty() { fail :nothing_to_sew(index) }
    patches.push(pieces)
  }

  patches
}

fn run_of(take by_shape: List<List<Patch>>, fabric: Fabric, machine: Machine) -> List<Command> {
  proved require hiding.are_for(by_shape, machine)
  claim is_safe(result, machine)
  claim if result.last() is some(command) { command.action is not :stitch(_) }
  claim if (old by_shape).is_empty() { result.is_empty() }
  claim every pieces in old by_shape {
    every piece in pieces { piece.is_sewn_in(result) }
  }

  var patches = List<Patch>()
  for at, pieces in take by_shape {
    invariant every earlier in (old by_shape)[..at] {
      every piece in earlier {
        any each in patches { identical(each, piece) }
      }
    }

    patches.append(pieces)
  }

  var needle = Needle(machine)
  sew_all(edit needle, patches, fabric)
  needle.finish()
}

fn sew_all(edit needle: Needle, given: [Patch], fabric: Fabric) {
  proved require every each in given { each.machine == needle.machine }
  claim needle.machine == old needle.machine
  claim if given.is_empty() { identical(needle, old needle) }
  claim every each in given { each.is_sewn_in(needle.commands) }

  // Each patch gets its underlay before its fill.
  claim before fill.sew(_, filled, _, _) {
    fabric.underlay is none or underlay.sew(patch: filled) called
  }

  stack = given.map(each => layers.layer_of(each, needle.machine))
  order = layers.sewing_order(stack)
  (patches, bounds) = (order.map(index => given[index]), order.map(index => stack[index].bounds))

  // This is where the needle is on the coming patch, if it got there without a trim.
  var at: Spot? = none
  for index, current in patches {
    invariant index == patches.size or patches[index].may_have_needle(needle, at)
    invariant every each in patches[..index] { each.is_sewn_in(needle.commands) }

    needle.use_color(current.color)
    if fabric.underlay is some(settings) { at = underlay.sew(edit needle, current, settings, at) }
    onward = bridge.find(patches[index..], bounds[index..], needle.machine.thread_width)
    fill.sew(edit needle, current, at, onward?.exit)
    if onward is some(way) { bridge.cross(edit needle, patches[index..], way) }
    at = onward?.entry
  }
}

spec fn leaves_hoop(shape: Shape, machine: Machine) -> Bool {
  any point in shape.outline { not is_in_hoop(point, machine) }
}
