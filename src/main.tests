// These tests run the real main on a simulated machine.
import server/scenarios { CommandResult, run_command, start_command }
import ./samples { square, top_heavy }

const courtyard: [u8] = embed "../examples/courtyard.txt"
const courtyard_plan: [u8] = embed "../examples/courtyard.out"

fn with_tool(scene: fn()) {
  scenarios.run(main, autostart: false, files: [("site", square)], scene)
}

fn refused(exit_code: u8, stderr: Str) -> CommandResult { CommandResult { exit_code, stderr } }

test "the example gets its plan" with scenarios {
  with_tool(() => {
    expect run_command("", input: courtyard)
      == CommandResult { stdout: courtyard_plan.utf8_lossy() }
  })
}

test "a plan says when there's no path or no banner, and which spots the path rules out"
    with scenarios {
  with_tool(() => {
    expect run_command("site").stdout.contains("No procession path was given")
    expect run_command("", input: square.replace("banner ", "lamp ")).stdout
      .starts_with("There are no banners, and the mast holds in gusts up to ")
    expect run_command(
      "",
      input: square + "anchor gate 9,9 friction=1\npath width=1 headroom=2 9,8 9,20",
    ).stdout.contains("too low over the path: gate.\n")
  })
}

test "with no safe layout, it says why and exits with 1" with scenarios {
  with_tool(() => {
    expect run_command("", input: square + "path width=2 headroom=3 5,-9 5,9") == refused(1, """
      No safe layout was found.
      No set of up to 4 usable anchors surrounds the pole, with every gap under 180°.
      Left out, as a rope from there would be too low over the path: east.

      """)
    expect run_command("", input: square.replace("safe-load=300", "safe-load=5")) == refused(1, """
      No safe layout was found.
      Of the anchor sets and tensions that were tried:
        25 put more than its safe load on a rope

      """)
  })
}

test "a rope that crosses the path at knee height is never said to clear it" with scenarios {
  site_text = """
    pole height=10 collar=8 diameter=0.1 weight=40
    rope stretch=0.01 at=100000 safe-load=3000 diameter=0.001 weight=0.001
    wind banners=3 storm=3
    sandbag weight=25
    anchor a 0,6.12 friction=0.5
    anchor b 5,-3 friction=0.5
    anchor c -5,-3 friction=0.5
    path width=1 headroom=2.5 -3,5.4 3,5.4
    """
  with_tool(() => {
    result = run_command("", input: site_text)
    expect result.exit_code == 1
    expect result.stderr.ends_with("too low over the path: a.\n")
  })
}

test "a site where the pole would only just stand is refused" with scenarios {
  with_tool(() => {
    result = run_command("", input: top_heavy.replace("safe-load=800", "safe-load=165"))
    expect result.exit_code == 1
    expect result.stderr.contains(" would let the pole fall in a wind only a tenth faster\n")
  })
}

test "a site that can't be read exits with 2" with scenarios {
  with_tool(() => {
    expect run_command("x") == refused(2, "guyropes: \"x\": no such file or folder\n")
    expect run_command("", input: "") == refused(2, "guyropes: there's no pole line\n")
    expect run_command("", input: "\npole") == refused(2, "guyropes: line 2: pole needs height=\n")
    expect run_command("", input: [u8(0xff)]) == refused(2, "guyropes: the site isn't UTF-8 text\n")
    expect run_command("--help").stdout.contains("anchor NAME EAST,NORTH")
  })
}

test "a reader that goes away ends the tool with 141" with scenarios {
  with_tool(() => {
    process = start_command("site")
    process.close_output()
    expect process.wait_for_exit(1m) == 141
  })
}
