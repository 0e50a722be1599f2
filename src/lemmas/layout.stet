// The terms that the claims inside layout.stet use.

part of layout

spec fn has_slots(laid: [Line], slots: [Slot]) -> Bool {
  every line in laid {
    every span in line.spans {
      any slot in slots { slot.v == line.v and slot.drawn == span }
    }
  }
}

spec fn are_sound(slots: [Slot], laid: [Line], frame: Frame, machine: Machine) -> Bool {
  every slot in slots {
    frame.row_fits(slot.v, slot.room, machine)
      and is_laid(slot.v, slot.drawn, slot.room, laid, machine)
  }
}

// Says that the slots from `first` on begin with the line's.
spec fn are_on(slots: [Slot], first: Int, line: Line) -> Bool {
  0 <= first
    and first + line.spans.size <= slots.size
    and every i in first..first + line.spans.size {
      slots[i].v == line.v and slots[i].drawn == line.spans[i - first]
    }
}

spec fn Gate.is_sound(self, slots: [Slot], spacing: Int) -> Bool {
  @lower < slots.size
    and @upper < slots.size
    and slots[@upper].v == slots[@lower].v + spacing
    and slots[@lower].drawn.holds(@door)
    and slots[@upper].drawn.holds(@door)
}
