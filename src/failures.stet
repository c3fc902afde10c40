// Every way that a command can fail, with its message and its exit code.
import io
import system
import tasks
import ./difference { Difference }
import ./format { Damage }
import ./report

// The exit codes. A run that fails in several ways exits with the highest.
pub const damaged: u8 = 1
pub const not_done: u8 = 2  // for any reason but the other two
pub const mismatch: u8 = 3

pub type Failure { pub readonly exit_code: u8, pub readonly message: LogLine }

// Why a file mustn't be saved over or printed to.
pub table Refusal    | reason: LogLine {
  input              | "that's the file being read"
  under_folder       | "that's a file under FOLDER"
  notebook           | "that's a notebook"
  unreadable         | "it can't be read, so it may be a notebook"
  replacing_notebook | "that's a notebook, so it isn't replaced"
}

pub fn Failure.of_refusal(name: LogLine, refusal: Refusal) -> Failure {
  Failure { exit_code: not_done, message: "{name}: {refusal.reason}" }
}

pub fn Failure.of_unfinished_save() -> Failure {
  Failure { exit_code: not_done, message: "that name is for unfinished saves, so rename it" }
}

pub fn Failure.of_damage(name: LogLine, damage: Damage) -> Failure {
  Failure { exit_code: damaged, message: "{name}: {damage}" }
}

pub fn Failure.of_io(error: io.Error) -> Failure {
  Failure { exit_code: not_done, message: "{error}" }
}

// The work ran out of memory, or crashed the old library.
pub fn Failure.of_stop(name: LogLine, stop: tasks.StopReport) -> Failure {
  Failure { exit_code: not_done, message: "{name}: {system.unquoted_line(stop.text())}" }
}

pub fn Failure.of_clash(drawing: LogLine, owner: LogLine) -> Failure {
  Failure {
    exit_code: not_done,
    message: "{drawing}: that's the drawing of {owner}, so it isn't replaced",
  }
}

pub fn Failure.of_overlapping_folders() -> Failure {
  Failure {
    exit_code: not_done,
    message: "FOLDER and DEST are the same, or one is inside the other",
  }
}

pub fn Failure.of_changed_folder(name: LogLine) -> Failure {
  Failure { exit_code: not_done, message: "{name}: FOLDER changed and must be archived again" }
}

pub fn Failure.of_difference(name: LogLine, difference: Difference) -> Failure {
  how = system.unquoted_line(difference.describe())
  Failure { exit_code: mismatch, message: "{name}: the readers differ: {how}" }
}

pub fn Failure.of_unfaithful_copy(name: LogLine) -> Failure {
  Failure { exit_code: mismatch, message: "{name}: its copy reads back wrong, so it isn't saved" }
}

// Puts a file's name before the message.
pub fn Failure.about(self, name: LogLine) -> Failure {
  Failure { ..self, message: "{name}: {@message}" }
}

// Prints the message, and returns the exit code.
pub fn Failure.report(self) -> u8 { io.report(@exit_code, "inkread: {@message}") }

// A name from a listing, as the report would show it.
pub fn logged(name: Str) -> LogLine { system.unquoted_line(report.shown(name)) }
