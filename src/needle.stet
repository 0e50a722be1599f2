// Records a run. Every command is made here, so this is where the machine's limits are kept.

import ./machine {
  Action, Command, Machine, Point, Purpose, at_rest, can_follow, color_after, has_ends, is_safe,
  keeps_stitches,
}

// A lock is a short stitch out and back, which keeps a cut end from pulling out.
const max_lock_length = 1_000

pub type Needle {
  pub readonly machine: Machine,
  pub readonly commands: List<Command> = [],
  pub readonly color: u32? = none,
}
  claim is_safe(@commands, @machine)
  claim @color == color_after(@commands)
  claim every method { @machine == old @machine }

pub fn Needle.new(machine: Machine) -> Needle {
  claim result.machine == machine

  Needle { machine }
}

pub fn Needle.position(self) -> Point { @last().at }

// Sews a straight line, in as many stitches as the machine needs.
pub fn Needle.sew_to(edit self, target: Point, purpose: Purpose) {
  require @machine.reaches(target)
  proved require @machine.reaches(target)
  claim @position() == target and @continues(old self)
  claim has_ends(@commands, @color, (old self).position(), target)

  if target == @position() { return }
  if @is_cut() {
    @move_to(@position(), :stitch(:lock))
    @lock_toward(target)
  }

  @move_to(target, :stitch(purpose))
}

// Moves without leaving any thread on the way.
pub fn Needle.jump_to(edit self, target: Point) {
  require @machine.reaches(target)
  proved require @machine.reaches(target)
  claim @position() == target and @continues(old self)

  if target == @position() { return }
  @trim()
  @move_to(target, :jump)
}

pub fn Needle.use_color(edit self, color: u32) {
  claim @position() == (old self).position() and @color == color
  claim keeps_stitches(@commands, old @commands)

  if @color == color { return }
  @trim()
  @add(Command { action: :change_color(color), at: @position() })
}

pub fn Needle.finish(take self) -> List<Command> {
  claim is_safe(result, (old self).machine) and keeps_stitches(result, old @commands)
  claim if result.last() is some(command) { command.action is not :stitch(_) }

  @trim()
  @commands
}

fn Needle.last(self) -> Command { @commands.last() else at_rest }

fn Needle.is_cut(self) -> Bool { @last().action is not :stitch(_) }

fn Needle.trim(edit self) {
  claim @is_cut() and @position() == (old self).position() and @continues(old self)

  if @is_cut() { return }

  // The lock goes back along the last stitch, so it covers no new ground.
  if @commands.get(@commands.size - 2) is some(previous) { @lock_toward(previous.at) }
  @add(Command { action: :trim, at: @position() })
}

fn Needle.lock_toward(edit self, target: Point) {
  proved require @machine.reaches(target)
  claim @position() == (old self).position() and @continues(old self)

  start = @position()
  @move_to(first_step(start, target, max_lock_length), :stitch(:lock))
  @move_to(start, :stitch(:lock))
}

// Adds at least one command, even if the needle is already there.
fn Needle.move_to(edit self, target: Point, action: Action) {
  proved require @machine.reaches(target)
  proved require action is :stitch(_) or (action is :jump and @is_cut())
  claim @last() == Command { action, at: target } and @continues(old self)

  loop {
    invariant action is :stitch(_) or @is_cut()

    @add(Command { action, at: first_step(@position(), target, @machine.max_stitch) })
    if @position() == target { return }
  }
}

fn Needle.add(edit self, command: Command) {
  proved require can_follow(@last(), command, @machine)
  claim @last() == command and keeps_stitches(@commands, old @commands)
  claim @color == if command.action is :change_color(color) { color } else { old @color }

  if command.action is :change_color(color) { @color = color }
  @commands.push(command)
}

// Divides a line evenly into the fewest steps that are within the limit, and returns the end of
// the first.
fn first_step(from: Point, to: Point, limit: machine.StitchLength) -> Point {
  claim machine.is_within(from, result, limit)
  claim min(from.x, to.x) <= result.x <= max(from.x, to.x)
  claim min(from.y, to.y) <= result.y <= max(from.y, to.y)

  var steps = max(from.squared_distance(to).isqrt().ceil_div(limit), 1)
  loop {
    end = Point { x: from.x + (to.x - from.x) / steps, y: from.y + (to.y - from.y) / steps }
    if from.squared_distance(end) <= limit * limit { return end }
    steps += 1
  }
}

// Says that this needle has the same thread as an earlier one, and all of its stitches.
pub spec fn Needle.continues(self, earlier: Needle) -> Bool {
  @color == earlier.color and keeps_stitches(@commands, earlier.commands)
}
