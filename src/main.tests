// These tests run the real main on a simulated machine, and cover reading the site and writing the
// output. The command_*.tests files cover what's printed, and use the helpers here.
import server/scenarios { CommandResult, run_command, start_command }
import ./samples { courtyard, square }

pub fn with_tool(scene: fn()) {
  scenarios.run(main, autostart: false, files: [("site", square)], scene)
}

pub fn refused(exit_code: u8, stderr: Str) -> CommandResult { CommandResult { exit_code, stderr } }

test "a site that can't be read exits with 2" with scenarios {
  with_tool(() => {
    expect run_command("x") == refused(2, "guyropes: \"x\": no such file or folder\n")
    expect run_command("", input: "") == refused(2, "guyropes: there's no pole line\n")
    expect run_command("", input: "\npole") == refused(2, "guyropes: line 2: pole needs height=\n")
    expect run_command("", input: [u8(0xff)]) == refused(2, "guyropes: the site isn't UTF-8 text\n")
    expect run_command("", input: square + "anchor well 6.000,0 friction=0.4")
      == refused(2, "guyropes: line 10: east is already at that place\n")
    expect run_command("--help").stdout.contains("anchor NAME EAST,NORTH")
    expect run_command("--help").stdout.contains("use NAME")
  })
}

test "planning refuses a mistake in a rigged line, and otherwise ignores it" with scenarios {
  with_tool(() => {
    expect run_command("", input: courtyard + "rigged peepal tension=30 bags=8\n")
      == refused(2, "guyropes: line 26: there's no anchor peepal\n")
    expect run_command("", input: square + "rigged east tension=0 bags=0") == run_command("site")
  })
}

test "planning and the check both refuse a mistake in the use lines" with scenarios {
  arguments = each("", "--check")
  site_text = courtyard + "rigged neem tension=46 bags=9\n"
  five = "use neem\nuse tulsi\nuse bell\nuse hall\nuse well\n"
  with_tool(() => {
    expect run_command(arguments, input: site_text + "use peepal\n")
      == refused(2, "guyropes: line 27: there's no anchor peepal\n")
    expect run_command(arguments, input: site_text + "use hall\nuse hall\n")
      == refused(2, "guyropes: line 28: there's already a use line for hall\n")
    expect run_command(arguments, input: site_text + five)
      == refused(2, "guyropes: line 31: there are more use lines than max-count=4 allows\n")
  })
}

test "a reader that goes away ends the tool with 141" with scenarios {
  with_tool(() => {
    process = start_command("site")
    process.close_output()
    expect process.wait_for_exit(1m) == 141
  })
}
