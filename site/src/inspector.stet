// Which program's details are open.
import ./catalog/programs { Program }
import ./desk

pub var program: Program? = none

pub fn open(chosen: Program) { @program = chosen }

pub fn close() { @program = none }

task close_for_the_next_student {
  restart on desk.file.id

  close()
}
