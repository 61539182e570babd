// Why some bytes were refused, and where.

must not panic

pub table Section | description: Str {
  program         | "the program"
  handlers        | "the handlers"  // The shared set.
  trial           | "the trial set"
}

pub table Problem   | description: Str {
  truncated         | "the bytes end too soon"
  bad_instruction   | "unknown opcode, register or tag"
  bad_header        | "unknown operation or tag"
  duplicate_handler | "an earlier handler is for the same operation and tags"
  bad_jump          | "the jump leaves its program or handler"
  no_ending         | "the code could run past its end"
  misplaced_ending  | "only a program may halt, and only a handler may resume"
}

// The offset counts bytes from the start of the section.
pub data LoadError { section: Section, offset: Size, problem: Problem }

LoadError is Shown {
  fn text(self) -> Text {
    "byte {@offset} of {@section.description}: {@problem.description}"
  }
}
