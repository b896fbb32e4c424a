// Runs the real main, and the real Python, on a simulated machine.
import server/scenarios { CommandResult, run_command, write_file }
import ../main

pub fn with_tool(scene: fn()) { scenarios.run(main.main, autostart: false, scene) }

// Runs the program on a catalog, which it knows as in.po.
pub fn check(contents: [u8], options: Str = "--up-to 100") -> CommandResult {
  write_file("in.po", contents)
  run_command("{options} in.po")
}
