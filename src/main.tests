// What the command prints is tested in command/, with a file for each topic.
import server/scenarios { start_command }
import ./command/tool { simulator, with_tool }

test "a reader that goes away ends the tool with 141" with scenarios {
  with_tool(simulator, () => {
    process = start_command("plan system")
    process.close_output()
    expect process.wait_for_exit(1m) == 141
  })
}
