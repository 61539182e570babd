// Names an instruction in a backtrace, a profile or a text.

must not panic

// An instruction's place. Handlers are counted from 0 in the order of their bytes, with the trial
// set's last, and the instructions of each from 0. The handler is none for the program itself.
pub data Location { handler: Int?, instruction: Int }

Location is Shown {
  fn text(self) -> Text {
    routine = if @handler is some(number) { "handler {number}" } else { "the program" }
    "instruction {@instruction} of {routine}"
  }
}

// The program's places come first, and then each handler's in turn.
pub spec fn Location.is_before(self, other: Location) -> Bool {
  (routine, other_routine) = (@handler else -1, other.handler else -1)
  routine < other_routine or routine == other_routine and @instruction < other.instruction
}
