// The tests in command/ use these to run the real main on a simulated machine.
import server/scenarios { CommandResult, run_command, write_file }

pub fn with_tool(scene: fn()) { scenarios.run(main, autostart: false, scene) }

pub fn check(source: Str) -> CommandResult {
  write_file("main.py", source)
  run_command("main.py")
}
