// Looks at what lies between the rows of an open fill, where every turn shows.

import ./design { Shape }
import ./frame { Frame, Place }
import ./lines { Line }
import ./machine { Machine }
import ./scan { Scanner }
import ./spans { Span }

// Rows that touch hide whatever is between them, so only an open fill has a survey.
pub type Density = dense | open(Survey)

pub fn density_of(shape: Shape, frame: Frame, laid: [Line], machine: Machine) -> Density {
  if shape.is_dense(machine) { :dense } else { :open(Survey(shape, frame, laid, machine)) }
}

// Where the shape is, in slices that are far thinner than the thread.
pub type Survey { bottom: Int, step: Size, slices: List<List<Span>>, machine: Machine }

fn Survey.new(shape: Shape, frame: Frame, laid: [Line], machine: Machine) -> Survey {
  (bottom, top, step) = (laid.first()?.v else 0, laid.last()?.v else 0, machine.thread_width / 4)
  var scanner = Scanner(frame, shape.outline, shape.holes)
  slices = List.filled_by((top - bottom).ceil_div(step), i => {
    scanner.band(bottom + i * step, bottom + (i + 1) * step).touched
  })

  Survey { bottom, step, slices, machine }
}

// Says whether a stitch between two rows goes from the shape, over bare cloth, to the shape again.
// It may begin or end off the shape, since a row does that for a tip or for the fabric's pull.
pub fn Survey.crosses_gap(self, lower: Place, upper: Place) -> Bool {
  require lower.v < upper.v

  rise = upper.v - lower.v

  // A row stands for any tip that's within half a spacing of it.
  var has_met = @has_shape(lower.u, spans.between(lower.v - rise / 2, lower.v)), has_left = false
  for i in @slice_at(lower.v)..=@slice_at(upper.v) {
    ends = [i, i + 1].map(edge => {
      v = (@bottom + edge * @step).clamp(lower.v, upper.v)
      lower.u + (upper.u - lower.u) * (v - lower.v) / rise
    })

    if @meets(i, spans.between(ends[0], ends[1]).outset(1)) {
      if has_left { return true }
      has_met = true
    }

    // A thread whose side still touches the shape is following its edge.
    if has_met
        and ends.any(u => not @meets(i, spans.between(u, u).outset(@machine.inner_radius()))) {
      has_left = true
    }
  }

  has_left and @has_shape(upper.u, spans.between(upper.v, upper.v + rise / 2))
}

fn Survey.slice_at(self, v: Int) -> Int { (v - @bottom).floor_div(@step) }

fn Survey.meets(self, index: Int, window: Span) -> Bool {
  @slices.get(index) is some(slice) and not spans.within(slice, window).is_empty()
}

fn Survey.has_shape(self, u: Int, across: Span) -> Bool {
  for i in @slice_at(across.start)..=@slice_at(across.end) {
    if @meets(i, spans.between(u, u).outset(1)) { return true }
  }

  false
}
