// Why rounding can't take a row's end out of the hoop.

part of frame

proof fn rounds_within(length: F64, limit: Int) {
  require 0 <= limit <= 1_000_000, length.abs() <= F64(limit) + 0.25
  claim rounded(length).abs() <= limit
}

proof fn solves(u: Int, rate: F64, offset: F64, limit: Int) {
  require 0.01 <= rate.abs() <= 1.0, offset.abs() <= 2e7, 0 <= limit <= 1_000_000

  spec a = (-F64(limit) - offset) / rate
  spec b = (F64(limit) - offset) / rate

  require min(a, b).ceil().to_int() is some(start) and start <= u
  require max(a, b).floor().to_int() is some(end) and u <= end

  claim is_solution(u, rate, offset, limit)

  prove a.abs() <= 3e9 and b.abs() <= 3e9
  is_between(u, min(a, b), max(a, b))
  solves_in_floats(F64(u), rate, offset, F64(limit))
}

proof fn is_between(u: Int, low: F64, high: F64) {
  require low.abs() <= 3e9, high.abs() <= 3e9
  require low.ceil().to_int() is some(start) and start <= u
  require high.floor().to_int() is some(end) and u <= end
  claim u.abs() <= 1 << 32 and low - 0.001 <= F64(u) <= high + 0.001
}

proof fn solves_in_floats(u: F64, rate: F64, offset: F64, limit: F64) {
  require 0.01 <= rate.abs() <= 1.0, offset.abs() <= 2e7, 0.0 <= limit <= 1e6, u.abs() <= 5e9

  spec a = (-limit - offset) / rate
  spec b = (limit - offset) / rate

  require min(a, b) - 0.001 <= u <= max(a, b) + 0.001

  claim (u * rate + offset).abs() <= limit + 0.125
}

proof fn fits_both_ways(frame: Frame, u: Int, v: Int, machine: Machine) {
  require v.abs() <= far, u.abs() <= 1 << 32
  require is_solution(u, frame.cos, -F64(v) * frame.sin, machine.hoop_width / 2)
  require is_solution(u, frame.sin, F64(v) * frame.cos, machine.hoop_height / 2)
  claim frame.fits(Place { u, v }, machine)
}
