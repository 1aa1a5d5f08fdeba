// These tests run the real main on a simulated machine.
import server/scenarios { CommandResult, run_command, start_command }
import ./samples { square, top_heavy }

const courtyard: [u8] = embed "../examples/courtyard.txt"
const courtyard_plan: [u8] = embed "../examples/courtyard.out"
const exact_plan: [u8] = embed "../examples/courtyard-exact.out"

fn with_tool(scene: fn()) {
  scenarios.run(main, autostart: false, files: [("site", square)], scene)
}

fn refused(exit_code: u8, stderr: Str) -> CommandResult { CommandResult { exit_code, stderr } }

test "the example gets its plan" with scenarios {
  set_time_limit(120s)
  with_tool(() => {
    expect run_command("", input: courtyard)
      == CommandResult { stdout: courtyard_plan.utf8_lossy() }
  })
}

test "with no tolerance, the example gets the plan that it had before there were ranges"
    with scenarios {
  site_text = courtyard.utf8_lossy().replace("tolerance=20", each("", "tolerance=0"))
  with_tool(() => {
    expect run_command("", input: site_text) == CommandResult { stdout: exact_plan.utf8_lossy() }
  })
}

test "a site is refused if no range fits between the least tension and the safe load"
    with scenarios {
  site_text = """
    pole height=5 collar=4 diameter=0.05 weight=10
    rope stretch=1 at=200 safe-load=35 diameter=0.02 weight=0.5 tolerance=50
    wind banners=10 storm=15
    sandbag weight=25
    anchor a 0,10 friction=0.5
    anchor b 8.66,-5 friction=0.5
    anchor c -8.66,-5 friction=0.5
    """
  with_tool(() => {
    result = run_command("", input: site_text)
    expect result.exit_code == 1 and result.stdout == "" and result.stderr.contains("layout")
    expect run_command("", input: site_text.replace("tolerance=50", "")).exit_code == 0
  })
}

test "a plan says when there's no path or no banner, and which spots the path rules out"
    with scenarios {
  with_tool(() => {
    expect run_command("site").stdout.contains("No procession path was given")
    expect run_command("", input: square.replace("banner ", "lamp ")).stdout
      .starts_with("There are no banners, and the mast holds in gusts up to ")
    expect run_command(
      "",
      input: square + "anchor gate 9,9 friction=1\npath width=1 headroom=2 9,8 9,20",
    ).stdout.contains("too low over the path: gate.\n")
  })
}

const three_anchors = """
  pole height=9 collar=7.5 diameter=0.1 weight=40
  lamp height=8.8 area=0.25 weight=10
  banner height=5 area=1.5 weight=1
  rope stretch=1.5 at=200 safe-load=350 diameter=0.012 weight=0.1
  wind banners=35 storm=60
  sandbag weight=25
  anchor a 7,4 friction=0.5
  anchor b 7,-4 friction=0.5
  anchor c -7,0 friction=0.5

  """

// What follows "Every rope clears" in its paragraph, when these lines are added to `three_anchors`.
fn path_warnings(lines: Str) -> Text {
  result = run_command("", input: three_anchors + lines)
  expect result.exit_code == 0
  (_, some(rest)) = result.stdout.cut_text("even when it's slack.\n") else panic("there's a path")
  rest.cut_text("\nLean and rope tensions").0
}

test "a plan warns of a pole in the path, but not of one that's clear of it" with scenarios {
  with_tool(() => {
    expect path_warnings("path width=2 headroom=2.5 0,12 0,-12")
      == "Fence off what stands in the path or within 1 m of it: the pole.\n"
    expect path_warnings("path width=2 headroom=2.5 2.001,12 2.001,-12") == ""
  })
}

test "a plan warns of a chosen anchor 1 m from a path, after the spots that are left out"
    with scenarios {
  with_tool(() => {
    expect path_warnings("""
      anchor gate 12,4 friction=0.5
      path width=2 headroom=2.5 9,4 20,4
      path width=2 headroom=2.5 9.001,-4 20,-4
      """)
      == """
        Left out, as a rope from there would be too low over the path: gate.
        Fence off what stands in the path or within 1 m of it: a.

        """
  })
}

test "the pole is named first, and then each chosen anchor once, in the table's order"
    with scenarios {
  with_tool(() => {
    expect path_warnings("""
      anchor unused 7.5,0 friction=0.05
      path width=2 headroom=2.5 9,9 9,4 9,-9
      path width=2 headroom=2.5 9,4 20,4
      path width=2 headroom=2.5 0,12 0,0 0,-12
      """)
      == "Fence off what stands in the path or within 1 m of it: the pole, b, a.\n"
  })
}

test "with no safe layout, it says why and exits with 1" with scenarios {
  with_tool(() => {
    expect run_command("", input: square + "path width=2 headroom=3 5,-9 5,9") == refused(1, """
      No safe layout was found.
      No set of up to 4 usable anchors surrounds the pole, with every gap under 180°.
      Left out, as a rope from there would be too low over the path: east.

      """)
    expect run_command("", input: square.replace("safe-load=300", "safe-load=5")) == refused(1, """
      No safe layout was found.
      Of the anchor sets and tensions that were tried:
        25 put more than its safe load on a rope

      """)
  })
}

test "a rope that crosses the path at knee height is never said to clear it" with scenarios {
  site_text = """
    pole height=10 collar=8 diameter=0.1 weight=40
    rope stretch=0.01 at=100000 safe-load=3000 diameter=0.001 weight=0.001
    wind banners=3 storm=3
    sandbag weight=25
    anchor a 0,6.12 friction=0.5
    anchor b 5,-3 friction=0.5
    anchor c -5,-3 friction=0.5
    path width=1 headroom=2.5 -3,5.4 3,5.4
    """
  with_tool(() => {
    result = run_command("", input: site_text)
    expect result.exit_code == 1
    expect result.stderr.ends_with("too low over the path: a.\n")
  })
}

test "a site where the pole would only just stand is refused" with scenarios {
  with_tool(() => {
    result = run_command("", input: top_heavy.replace("safe-load=800", "safe-load=165"))
    expect result.exit_code == 1
    expect result.stderr.contains(" would let the pole fall in a wind only a tenth faster\n")
  })
}

// The total that a site's plan says to bring.
fn bags_planned(site_text: Str) -> Int { bags_in(run_command("", input: site_text)) }

fn bags_in(result: CommandResult) -> Int {
  expect result.exit_code == 0
  (_, some(rest)) = result.stdout.cut_text("\nBring ") else panic("a plan has a total")
  rest.cut(' ').0.to_int() else panic("the total is a number")
}

const just_enough_room = """
  pole height=9 collar=5.7 diameter=0.15 weight=131
  banner height=7.2 area=2.2 weight=1
  rope stretch=10 at=200 safe-load=350 diameter=0.012 weight=0.1
  wind banners=27 storm=65
  sandbag weight=40
  anchor south 0.1,-9 friction=0.8 max-bags=4
  anchor east 4.8,1.4 friction=0.7 max-bags=4
  anchor north 3.1,7.6 friction=0.6 max-bags=3
  anchor west -6.8,1.8 friction=0.6 max-bags=5
  path width=3 headroom=2.5 -3.6,13.5 -0.9,2.3 -7.3,-11.9
  """

test "four ropes get a plan when each spot has just enough room for its bags" with scenarios {
  with_tool(() => { expect bags_planned(just_enough_room) <= 16 })
}

test "three ropes get a plan when each spot has just enough room for its bags" with scenarios {
  site_text = """
    pole height=12 collar=8.1 diameter=0.15 weight=32
    lamp height=11.8 area=0.1 weight=16
    banner height=9.6 area=0.9 weight=1
    banner height=7.7 area=1.8 weight=1
    rope stretch=10 at=200 safe-load=800 diameter=0.012 weight=0.1 max-count=3
    wind banners=20 storm=28
    sandbag weight=15
    anchor neem -3.3,-8.7 friction=0.8 max-bags=14
    anchor tulsi 3.5,4.8 friction=0.5 max-bags=22
    anchor hall -6.6,2.1 friction=0.3 max-bags=13
    path width=2 headroom=3.5 -13.6,3.1 0,-2.5 0.9,14
    """
  with_tool(() => { expect bags_planned(site_text) <= 49 })
}

test "a site with room for one bag at each spot is refused" with scenarios {
  var site_text: Text = just_enough_room
  for bags in 3..=5 {
    site_text = site_text.replace("max-bags={bags}", "max-bags=1")
  }

  with_tool(() => {
    result = run_command("", input: site_text)
    expect result.exit_code == 1 and result.stdout == "" and result.stderr.contains("sandbags")
  })
}

test "a strong rope takes no more sandbags than a weaker one would" with scenarios {
  site_text = """
    pole height=10 collar=8.4 diameter=0.1 weight=27 max-lean=8
    lamp height=9.8 area=0.1 weight=16
    lamp height=9.8 area=0.5 weight=16
    banner height=8.6 area=0.9 weight=1
    rope stretch=4 at=200 safe-load=800 diameter=0.012 weight=0.1 max-count=3
    wind banners=45 storm=68
    sandbag weight=25
    anchor a0 12.6,1.3 friction=0.5 max-bags=11
    anchor a1 2.8,9.2 friction=0.4
    anchor a2 -5.0,7.0 friction=0.5
    anchor a3 -7.9,2.8 friction=0.4
    anchor a4 -4.2,-2.5 friction=0.6 max-bags=25
    anchor a5 0.7,-11.2 friction=0.6
    anchor a6 3.7,-2.0 friction=0.4
    path width=1.5 headroom=2.5 -9.4,-10.4 -2.5,0.3 7.1,-12.1
    """
  with_tool(() => {
    expect bags_planned(site_text) <= 46
    expect not run_command("", input: site_text).stdout.contains("Fence off")
  })
}

test "a loose lean limit takes no more sandbags than a stricter one would" with scenarios {
  site_text = """
    pole height=8 collar=6.6 diameter=0.15 weight=54 max-lean=8
    banner height=6.2 area=2.8 weight=1
    banner height=5.6 area=0.5 weight=1
    banner height=4.3 area=1.8 weight=1
    rope stretch=1.5 at=200 safe-load=350 diameter=0.012 weight=0.1 max-count=4
    wind banners=32 storm=36
    sandbag weight=15
    anchor a0 12.1,1.6 friction=0.3
    anchor a1 7.5,9.9 friction=0.5 max-bags=7
    anchor a2 1.3,5.3 friction=0.4
    anchor a3 -5.0,6.6 friction=0.7 max-bags=7
    anchor a4 -11.8,2.6 friction=0.5 max-bags=27
    anchor a5 -6.7,-4.1 friction=0.6 max-bags=30
    anchor a6 -3.6,-7.3 friction=0.5
    anchor a7 -0.9,-8.2 friction=0.7
    anchor a8 5.4,-5.4 friction=0.4
    anchor a9 10.7,-0.9 friction=0.3 max-bags=30
    path width=2 headroom=2.5 -9.1,10.6 2.1,-1.4 2.3,13.8
    """
  with_tool(() => { expect bags_planned(site_text) <= 53 })
}

fn exact_courtyard() -> Text { courtyard.utf8_lossy().replace("tolerance=20", "") }

fn as_asked(plan_text: [u8], names: Str) -> CommandResult {
  line = "As you asked, the ropes include: {names}.\n"
  CommandResult { stdout: plan_text.utf8_lossy().replace("for knots.\n", "for knots.\n{line}") }
}

test "naming a spot that the plan already has only adds a line" with scenarios {
  with_tool(() => {
    expect run_command("", input: exact_courtyard() + "use neem\n") == as_asked(exact_plan, "neem")
  })
}

test "named spots are listed in the order of their use lines" with scenarios {
  set_time_limit(120s)
  with_tool(() => {
    expect run_command("", input: "use hall\nuse kitchen\n" + courtyard.utf8_lossy())
      == as_asked(courtyard_plan, "hall, kitchen")
  })
}

test "a named spot gets a rope, even if that takes another sandbag" with scenarios {
  site_text = exact_courtyard() + "use kitchen  # the socket is here\n"
  stdout = """
    Take the banners down before gusts pass 35 km/h.
    Without them, the mast holds in gusts up to 60 km/h. Keep everyone away above that.

    Anchor   Place   Cut length  Tight length  Tension  Sandbags
    kitchen  4,-6.5      12.7 m       10.70 m    23 kg         8
    tulsi    6,3         12.1 m       10.06 m    23 kg         8
    hall     -8,2.5      13.3 m       11.25 m    32 kg         8

    Bring 24 sandbags of 25 kg and 38.1 m of rope, with 2 m of each length for knots.
    As you asked, the ropes include: kitchen.
    Set the tensions at the anchors, in still air, with the pole upright.

    Every rope clears the procession path, even when it's slack.
    Left out, as a rope from there would be too low over the path: gate.

    Lean and rope tensions at 35 km/h, with everything up:
    Wind from  Lean  kitchen  tulsi   hall
    N          0.6°     3 kg  56 kg  48 kg
    NE         0.4°     9 kg  58 kg  28 kg
    E          0.2°    28 kg  45 kg  16 kg
    SE         0.2°    48 kg  22 kg  18 kg
    S          0.5°    58 kg   5 kg  35 kg
    SW         0.6°    51 kg   2 kg  54 kg
    W          0.2°    21 kg   5 kg  51 kg
    NW         0.3°     2 kg  28 kg  50 kg

    At worst, the pole leans 0.7° and a rope carries 64 kg.
    The hinge and its base must take 133 kg down and 8 kg sideways.
    The pole's own strength wasn't checked.

    """
  with_tool(() => {
    expect run_command("", input: site_text) == CommandResult { stdout }
  })
}

test "a rope to the well, where the ground is slippery, takes at most 27 sandbags" with scenarios {
  set_time_limit(120s)
  site_text = courtyard.utf8_lossy() + "use well\n"
  with_tool(() => {
    result = run_command("", input: site_text)
    expect result.stdout.contains("\nwell ") and bags_in(result) <= 27
  })
}

test "three named spots in nearly one direction share their side's ballast" with scenarios {
  // Starting with next to no tension on the middle rope, the search needed 51 bags.
  set_time_limit(120s)
  site_text = """
    pole height=8 collar=7.1 diameter=0.1 weight=92 max-lean=1
    banner height=6 area=1.2 weight=1
    banner height=4.9 area=2.5 weight=1
    banner height=5.4 area=2.2 weight=1
    rope stretch=4 at=200 safe-load=800 diameter=0.012 weight=0.1 max-count=5
    wind banners=20 storm=56
    sandbag weight=25
    anchor bell -4.5,3.7 friction=0.5 max-bags=27
    anchor neem -7.7,-7.1 friction=0.7 max-bags=24
    anchor near 11.5,-3.8 friction=0.6 max-bags=11
    anchor middle 12.27,-4.05 friction=0.6 max-bags=6
    anchor far 13.71,-4.14 friction=0.6 max-bags=4
    use near
    use middle
    use far
    """
  with_tool(() => { expect bags_planned(site_text) <= 30 })
}

test "six named ropes get a plan when each spot has just enough room for its bags" with scenarios {
  set_time_limit(120s)
  site_text = """
    pole height=7 collar=5.1 diameter=0.1 weight=125 max-lean=1
    rope stretch=1.5 at=200 safe-load=800 diameter=0.012 weight=0.1 max-count=6
    wind banners=32 storm=58
    sandbag weight=25
    banner height=6.1 area=2.3 weight=1
    banner height=4.7 area=3.0 weight=1
    anchor a0 7.6,3.4 friction=0.4 max-bags=2
    anchor a1 3.1,9.4 friction=0.7 max-bags=6
    anchor a2 -5.6,6.0 friction=0.6 max-bags=2
    anchor a3 -7.8,-2.8 friction=0.6 max-bags=7
    anchor a4 -3.4,-10.5 friction=0.3 max-bags=3
    anchor a5 7.4,-7.6 friction=0.8 max-bags=5
    use a0
    use a1
    use a2
    use a3
    use a4
    use a5
    """
  with_tool(() => { expect bags_planned(site_text) <= 25 })
}

test "two named spots with little room don't hide the best of many others" with scenarios {
  // With no max-bags, it gets a plan of 22 bags that keeps to them all.
  set_time_limit(120s)
  site_text = """
    pole height=10 collar=7.5 diameter=0.1 weight=111 max-lean=3
    rope stretch=0.3 at=200 safe-load=800 diameter=0.012 weight=0.1 knots=2 max-count=5 tolerance=0
    wind banners=20 storm=24
    sandbag weight=15 safety=1.5
    lamp height=9.75 area=0.2 weight=22
    banner height=5.1 area=2.6 weight=1
    banner height=8.4 area=3.0 weight=1
    banner height=6.6 area=2.9 weight=1
    anchor a7 0.1,5.1 friction=0.4 max-bags=2
    anchor a8 -1.6,10.6 friction=0.8 max-bags=5
    anchor a11 -6.3,6.6 friction=0.8
    anchor a12 -6.6,4.4 friction=0.7 max-bags=1
    anchor a13 -5.1,1.6 friction=0.7
    anchor a14 -7.3,0.5 friction=0.6
    anchor a15 -8.7,-0.8 friction=0.6
    anchor a16 -3.6,-1.3 friction=0.5
    anchor a17 -9.0,-5.0 friction=0.5
    anchor a18 -8.9,-7.3 friction=0.8 max-bags=6
    anchor a20 -4.1,-8.8 friction=0.5
    anchor a21 -1.1,-5.3 friction=0.8
    anchor a22 -0.4,-6.5 friction=0.8
    anchor a23 1.2,-9.1 friction=0.4
    anchor a24 3.1,-9.5 friction=0.3
    anchor a25 6.8,-9.4 friction=0.6
    anchor a26 3.3,-3.1 friction=0.5
    anchor a27 6.5,-4.1 friction=0.5
    anchor a28 6.9,-3.0 friction=0.7 max-bags=8
    anchor a29 5.5,-1.1 friction=0.5
    use a12
    use a7
    """
  with_tool(() => { expect bags_planned(site_text) <= 24 })
}

test "a refusal ends with the named spots, which never override a safety rule" with scenarios {
  with_tool(() => {
    expect run_command("", input: exact_courtyard() + "use neem\nuse gate\n") == refused(1, """
      No safe layout was found.
      A rope from these named spots would be too low over the path: gate.
      Only layouts that include these were tried: neem, gate.

      """)

    weak = square.replace("safe-load=300", "safe-load=5")
    expect run_command("", input: weak + "use west\nuse east\n") == refused(1, """
      No safe layout was found.
      Of the anchor sets and tensions that were tried:
        25 put more than its safe load on a rope
      Only layouts that include these were tried: west, east.

      """)
  })
}

test "a refusal blames the named spot whose rope would be too low" with scenarios {
  site_text = courtyard.utf8_lossy() + "use kitchen\nuse gate\n"
  with_tool(() => {
    expect run_command("", input: site_text) == refused(1, """
      No safe layout was found.
      A rope from these named spots would be too low over the path: gate.
      Only layouts that include these were tried: kitchen, gate.

      """)
  })
}

test "a site that names more ropes than could ever be checked with a tolerance is refused"
    with scenarios {
  var site_text = square.replace("rope ", "rope max-count=100 tolerance=20 ")
  for i in 0..each(57, 100) {
    site_text += "anchor a{i} {i - 20},9 friction=0.5\nuse a{i}\n"
  }

  with_tool(() => {
    result = run_command("", input: site_text)
    expect result.exit_code == 1
    expect result.stderr.contains("too many mixes of tensions to check.\nOnly layouts that include")
  })
}

test "planning refuses a mistake in a rigged line, and otherwise ignores it" with scenarios {
  with_tool(() => {
    expect run_command("", input: courtyard.utf8_lossy() + "rigged peepal tension=30 bags=8\n")
      == refused(2, "guyropes: line 26: there's no anchor peepal\n")
    expect run_command("", input: square + "rigged east tension=0 bags=0") == run_command("site")
  })
}

fn judged(exit_code: u8, stdout: Str) -> CommandResult { CommandResult { exit_code, stdout } }

test "the courtyard passes the check when it's rigged a little tight" with scenarios {
  site_text = courtyard.utf8_lossy() + """
    rigged neem tension=46 bags=9
    rigged tulsi tension=35 bags=9
    rigged bell tension=32 bags=9
    """
  with_tool(() => {
    expect run_command("--check", input: site_text) == judged(0, """
      Take the banners down before gusts pass 37 km/h.
      Without them, the mast holds in gusts up to 62 km/h. Keep everyone away above that.
      It stands the winds asked for.
      The hinge and its base must take 148 kg down and 9 kg sideways.
      The pole's own strength wasn't checked.

      """)
  })
}

test "the check ignores a use line, even for a spot that has no rope" with scenarios {
  site_text = courtyard.utf8_lossy() + """
    rigged neem tension=46 bags=9
    rigged tulsi tension=35 bags=9
    rigged bell tension=32 bags=9
    use kitchen
    """
  with_tool(() => {
    expect run_command("--check", input: site_text) == judged(0, """
      Take the banners down before gusts pass 37 km/h.
      Without them, the mast holds in gusts up to 62 km/h. Keep everyone away above that.
      It stands the winds asked for.
      The hinge and its base must take 148 kg down and 9 kg sideways.
      The pole's own strength wasn't checked.

      """)
  })
}

test "planning and the check both refuse a mistake in the use lines" with scenarios {
  arguments = each("", "--check")
  site_text = courtyard.utf8_lossy() + "rigged neem tension=46 bags=9\n"
  five = "use neem\nuse tulsi\nuse bell\nuse hall\nuse well\n"
  with_tool(() => {
    expect run_command(arguments, input: site_text + "use peepal\n")
      == refused(2, "guyropes: line 27: there's no anchor peepal\n")
    expect run_command(arguments, input: site_text + "use hall\nuse hall\n")
      == refused(2, "guyropes: line 28: there's already a use line for hall\n")
    expect run_command(arguments, input: site_text + five)
      == refused(2, "guyropes: line 31: there are more use lines than max-count=4 allows\n")
  })
}

test "ropes that are too tight lower the limits, and need more sandbags" with scenarios {
  site_text = courtyard.utf8_lossy() + """
    rigged bell tension=33 bags=9
    rigged neem tension=47 bags=7
    rigged tulsi tension=36 bags=8
    """
  with_tool(() => {
    expect run_command("--check", input: site_text) == judged(1, """
      Take the banners down before gusts pass 28 km/h.
      Without them, the mast holds in gusts up to 47 km/h. Keep everyone away above that.
      It doesn't stand the winds asked for:
        neem needs more sandbags: 9 in all.
        tulsi needs more sandbags: 9 in all.
      The hinge and its base must take 141 kg down and 5 kg sideways.
      The pole's own strength wasn't checked.

      """)
  })
}

test "ropes that have gone slack let the pole lean, and hang too low" with scenarios {
  site_text = courtyard.utf8_lossy().replace("weight=40", "weight=40 max-lean=1") + """
    rigged neem tension=7 bags=9
    rigged tulsi tension=5 bags=9
    rigged bell tension=5 bags=9
    """
  with_tool(() => {
    expect run_command("--check", input: site_text) == judged(1, """
      Take the banners down before gusts pass 15 km/h.
      Without them, the mast holds in gusts up to 30 km/h. Keep everyone away above that.
      It doesn't stand the winds asked for:
        The pole leans too far.
        neem can hang too low.
        bell can hang too low.
      The hinge and its base must take 74 kg down and 2 kg sideways.
      The pole's own strength wasn't checked.

      """)
  })
}

test "a low or overloaded rope isn't safe in still air, but max-count and max-bags don't apply"
    with scenarios {
  site_text = courtyard.utf8_lossy().replace("safe-load=350", "safe-load=100 max-count=3") + """
    rigged gate tension=110 bags=30
    rigged well tension=30 bags=20
    rigged neem tension=125 bags=10
    rigged hall tension=10 bags=20
    """
  with_tool(() => {
    expect run_command("--check", input: site_text) == judged(1, """
      The mast isn't safe even in still air. Keep everyone away.
      It doesn't stand the winds asked for:
        gate can hang too low.
        gate is overloaded.
        neem is overloaded.
        neem needs more sandbags: 17 in all.
      The pole's own strength wasn't checked.

      """)
  })
}

test "readings under their least tension are all that's reported" with scenarios {
  site_text = courtyard.utf8_lossy() + """
    rigged neem tension=2 bags=0
    rigged tulsi tension=1 bags=8
    rigged bell tension=0 bags=8
    """
  with_tool(() => {
    expect run_command("--check", input: site_text) == judged(1, """
      The mast isn't safe even in still air. Keep everyone away.
      It doesn't stand the winds asked for:
        tulsi needs at least 2 kg.
        bell needs at least 2 kg.
      The pole's own strength wasn't checked.

      """)
  })
}

test "the check gives the load that overtightened ropes put on the hinge" with scenarios {
  site_text = courtyard.utf8_lossy() + """
    rigged kitchen tension=200 bags=40
    rigged tulsi tension=200 bags=40
    rigged hall tension=270 bags=50
    """
  with_tool(() => {
    expect run_command("--check", input: site_text) == judged(0, """
      Take the banners down before gusts pass 64 km/h.
      Without them, the mast holds in gusts up to 113 km/h. Keep everyone away above that.
      It stands the winds asked for.
      The hinge and its base must take 548 kg down and 22 kg sideways.
      The pole's own strength wasn't checked.

      """)
  })
}

test "with no path, the check says that headroom wasn't checked, pass or fail" with scenarios {
  pathless = courtyard.utf8_lossy().replace("path ", "# path ")
  sound = pathless + """
    rigged gate tension=40 bags=20
    rigged shoerack tension=35 bags=20
    rigged kitchen tension=35 bags=20
    """
  falling = pathless + "rigged tulsi tension=20 bags=8\nrigged kitchen tension=20 bags=8"
  with_tool(() => {
    expect run_command("--check", input: sound) == judged(0, """
      Take the banners down before gusts pass 51 km/h.
      Without them, the mast holds in gusts up to 90 km/h. Keep everyone away above that.
      It stands the winds asked for.
      No procession path was given, so headroom wasn't checked.
      The hinge and its base must take 232 kg down and 16 kg sideways.
      The pole's own strength wasn't checked.

      """)
    expect run_command("--check", input: falling) == judged(1, """
      The mast isn't safe even in still air. Keep everyone away.
      It doesn't stand the winds asked for:
        The pole can fall.
      No procession path was given, so headroom wasn't checked.
      The pole's own strength wasn't checked.

      """)
  })
}

test "a mast that fails gets the load on its hinge up to its limit, and not in the site's winds"
    with scenarios {
  site_text = """
    pole height=6 collar=5.1 diameter=0.1 weight=72 max-lean=10
    rope stretch=1 at=200 safe-load=900 diameter=0.032 weight=0.7
    wind banners=34 storm=70
    sandbag weight=25
    lamp height=6 area=0.3 weight=16
    anchor a0 2.9,1.8 friction=0.5
    anchor a1 -1.7,-0.2 friction=0.4
    anchor a2 1.4,-1.8 friction=0.6
    rigged a0 tension=7 bags=10
    rigged a1 tension=18 bags=10
    rigged a2 tension=38 bags=10
    """
  with_tool(() => {
    expect run_command("--check", input: site_text) == judged(1, """
      There are no banners, and the mast holds in gusts up to 37 km/h. Keep everyone away above that.
      It doesn't stand the winds asked for:
        The pole leans too far.
        a0 needs more sandbags: 23 in all.
        a1 needs more sandbags: 39 in all.
      No procession path was given, so headroom wasn't checked.
      The hinge and its base must take 222 kg down and 9 kg sideways.
      The pole's own strength wasn't checked.

      """)
  })
}

test "the check needs a rigged line, and one rope lets the pole fall" with scenarios {
  with_tool(() => {
    expect run_command("--check site") == refused(2, "guyropes: there's no rigged line\n")
    expect run_command("--check", input: square + "rigged east tension=9 bags=9") == judged(1, """
      The mast isn't safe even in still air. Keep everyone away.
      It doesn't stand the winds asked for:
        The pole can fall.
      No procession path was given, so headroom wasn't checked.
      The pole's own strength wasn't checked.

      """)
  })
}

test "a site that can't be read exits with 2" with scenarios {
  with_tool(() => {
    expect run_command("x") == refused(2, "guyropes: \"x\": no such file or folder\n")
    expect run_command("", input: "") == refused(2, "guyropes: there's no pole line\n")
    expect run_command("", input: "\npole") == refused(2, "guyropes: line 2: pole needs height=\n")
    expect run_command("", input: [u8(0xff)]) == refused(2, "guyropes: the site isn't UTF-8 text\n")
    expect run_command("--help").stdout.contains("anchor NAME EAST,NORTH")
    expect run_command("--help").stdout.contains("use NAME")
  })
}

test "a reader that goes away ends the tool with 141" with scenarios {
  with_tool(() => {
    process = start_command("site")
    process.close_output()
    expect process.wait_for_exit(1m) == 141
  })
}
