// What the tests in end_to_end/ share. They run the real main on a simulated machine.
import server/scenarios { CommandResult, run_command, write_file }

pub const school_list = "Ashgrove Academy\nElm Park\nOak Hill\nRiverside\nSt Mary's, Kew\n"
pub const example = "Oak Hill\nRiverside = Elm Park\nSt Mary's, Kew\n"

// The machine starts with `school_list` in a file named "list".
pub fn with_tool(scene: fn()) {
  scenarios.run(main, autostart: false, files: [("list", school_list)], scene)
}

pub fn run_sheet(command: Str, text: [u8]) -> CommandResult {
  write_file("sheet", text)
  run_command("{command} list sheet")
}

pub fn stopped(exit_code: Int, message: Str) -> CommandResult {
  CommandResult { exit_code, stderr: "choices: {message}\n" }
}

pub fn refused(reason: Str) -> CommandResult { stopped(1, "ranking refused: {reason}") }
pub fn rejected(reason: Str) -> CommandResult { stopped(1, "code rejected: {reason}") }
pub fn bad_sheet(reason: Str) -> CommandResult { stopped(2, "can't use the sheet: {reason}") }

pub fn bad_list(reason: Str) -> CommandResult {
  stopped(2, "can't use the list of schools: {reason}")
}

pub fn bad_reference(reason: Str) -> CommandResult {
  stopped(2, "can't use the reference: {reason}")
}

pub fn foreign_at(position: Int) -> Text { messages.misspelling(:foreign_character(position)) }
