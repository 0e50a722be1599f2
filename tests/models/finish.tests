// Judges what's on top of the finished cloth by where each thread lies. It never reads what the
// planner says a stitch is for.

import ./cloth { Dot, Thread, rounding }
import /src/design { Fabric, Shape }
import /src/machine { Command, Machine }

// A shape, and where its stitching is allowed to be.
pub type Area {
  shape: Shape,
  machine: Machine,
  // The angle that turns the rows onto the x axis, and the edges after that turn.
  back: Int,
  edges: List<Thread>,
  // How far a row may go past an edge.
  overshoot: F64,
}

pub fn Area.new(shape: Shape, fabric: Fabric, machine: Machine) -> Area {
  back = -(shape.angle % 360)
  Area {
    shape,
    machine,
    back,
    edges: cloth.all_edges(shape).map(edge => edge.turned(back)),
    overshoot: F64(fabric.pull + machine.thread_width),
  }
}

// The distances are along the rows and across them.
fn Area.has_edge_near(self, spot: Dot, along: F64, across: F64) -> Bool {
  upright = spot.turned(@back)
  @edges.any(edge => edge.meets_box(upright, along + rounding, across + rounding))
}

// Says whether this spot of a thread is on the shape, or no farther off it than it may be.
pub fn Area.allows(self, thread: Thread, spot: Dot) -> Bool {
  if cloth.is_inside(@shape, spot) { return true }

  // A tip goes to the nearer row, unless that's out of the needle's reach.
  spacing = F64(@shape.spacing)
  is_by_hoop = spot.x.abs() + @overshoot + spacing > F64(@machine.hoop_width / 2)
    or spot.y.abs() + @overshoot + spacing > F64(@machine.hoop_height / 2)
  to_row = if is_by_hoop { spacing } else { spacing / 2.0 }

  // A thread that crosses between two rows can be half a spacing from both.
  across = if thread.is_along(@shape.angle) { to_row } else { to_row + spacing / 2.0 }

  // A corner that passes a row's end by half a thread or less goes to that row, and not the nearer.
  along = @overshoot + F64(@machine.thread_width) / 2.0
  upright = spot.turned(@back)
  @has_edge_near(spot, along, across)
    and @edges.any(edge => edge.is_near(upright, @overshoot + to_row + rounding))
}

// Says which threads are meant to be seen. A row runs in the shape's direction. A turn is at an
// edge, and goes from a row no farther than the next one.
fn Area.top_stitching(self, threads: [Thread]) -> List<Bool> {
  (spacing, width) = (F64(@shape.spacing), F64(@machine.thread_width))
  var found = List<Bool>(), last_row: F64? = none
  for i, thread in threads {
    (upright, is_row) = (thread.turned(@back), thread.is_along(@shape.angle))

    // A thread can begin with a turn, from a row that the hoop has cut down to a point.
    if i == 0 or threads[i - 1].to != thread.from { last_row = upright.from.y }
    is_top = thread.color == @shape.color
      and (is_row or (last_row is some(y) and (upright.to.y - y).abs() <= spacing + rounding))
      and thread.dots().all(spot => {
        @allows(thread, spot)
          and (is_row or @has_edge_near(spot, @overshoot + width, spacing + width))
      })

    found.push(is_top)

    // A turn can also land on a row that's just a point, and the next turn then starts from there.
    has_landed = last_row is some(y) and (upright.to.y - y).abs() >= spacing - rounding
    if not is_top { last_row = none } else if is_row or has_landed { last_row = upright.to.y }
  }

  found
}

// Returns a point where a thread shows that's neither a row nor a turn of any shape of its color.
pub fn find_showing(run: [Command], shapes: [Shape], fabric: Fabric, machine: Machine) -> Dot? {
  threads = cloth.threads_of(run)
  verdicts = shapes.map(shape => Area(shape, fabric, machine).top_stitching(threads))
  is_top = List.filled_by(threads.size, i => verdicts.any(each => each[i]))
  cloth.find_uncovered(threads, is_top, is_top, machine.thread_width)
}
