// What the command prints for a site that gets a plan.
import server/scenarios { CommandResult, run_command }
import ./main { with_tool }
import ./samples { courtyard, exact_courtyard, square }

const courtyard_plan: [u8] = embed "../examples/courtyard.out"
const exact_plan: [u8] = embed "../examples/courtyard-exact.out"

test "the example gets its plan" with scenarios {
  set_time_limit(120s)
  with_tool(() => {
    expect run_command("", input: courtyard)
      == CommandResult { stdout: courtyard_plan.utf8_lossy() }
  })
}

test "with no tolerance, the example gets a plan with exact tensions" with scenarios {
  site_text = courtyard.replace("tolerance=20", each("", "tolerance=0"))
  with_tool(() => {
    expect run_command("", input: site_text) == CommandResult { stdout: exact_plan.utf8_lossy() }
  })
}

test "a plan says when there's no path or no banner, and which spots the path rules out"
    with scenarios {
  with_tool(() => {
    expect run_command("site").stdout.contains("No procession path was given")
    expect run_command("", input: square.replace("banner ", "lamp ")).stdout
      .starts_with("There are no banners, and the mast holds in gusts up to ")
    expect run_command(
      "",
      input: square + "anchor gate 9,9 friction=1\npath width=1 headroom=2 9,8 9,20",
    ).stdout.contains("too low over the path: gate.\n")
  })
}

const three_anchors = """
  pole height=9 collar=7.5 diameter=0.1 weight=40
  lamp height=8.8 area=0.25 weight=10
  banner height=5 area=1.5 weight=1
  rope stretch=1.5 at=200 safe-load=350 diameter=0.012 weight=0.1
  wind banners=35 storm=60
  sandbag weight=25
  anchor a 7,4 friction=0.5
  anchor b 7,-4 friction=0.5
  anchor c -7,0 friction=0.5

  """

// What follows "Every rope clears" in its paragraph, when these lines are added to `three_anchors`.
fn path_warnings(lines: Str) -> Text {
  result = run_command("", input: three_anchors + lines)
  expect result.exit_code == 0
  (_, some(rest)) = result.stdout.cut_text("even when it's slack.\n") else panic("there's a path")
  rest.cut_text("\nLean and rope tensions").0
}

test "a plan warns of a pole in the path, but not of one that's clear of it" with scenarios {
  with_tool(() => {
    expect path_warnings("path width=2 headroom=2.5 0,12 0,-12")
      == "Fence off what stands in the path or within 1 m of it: the pole.\n"
    expect path_warnings("path width=2 headroom=2.5 2.001,12 2.001,-12") == ""
  })
}

test "a plan warns of a chosen anchor 1 m from a path, after the spots that are left out"
    with scenarios {
  with_tool(() => {
    expect path_warnings("""
      anchor gate 12,4 friction=0.5
      path width=2 headroom=2.5 9,4 20,4
      path width=2 headroom=2.5 9.001,-4 20,-4
      """)
      == """
        Left out, as a rope from there would be too low over the path: gate.
        Fence off what stands in the path or within 1 m of it: a.

        """
  })
}

test "the pole is named first, and then each chosen anchor once, in the table's order"
    with scenarios {
  with_tool(() => {
    expect path_warnings("""
      anchor unused 7.5,0 friction=0.05
      path width=2 headroom=2.5 9,9 9,4 9,-9
      path width=2 headroom=2.5 9,4 20,4
      path width=2 headroom=2.5 0,12 0,0 0,-12
      """)
      == "Fence off what stands in the path or within 1 m of it: the pole, b, a.\n"
  })
}

fn as_asked(plan_text: [u8], names: Str) -> CommandResult {
  line = "As you asked, the ropes include: {names}.\n"
  CommandResult { stdout: plan_text.utf8_lossy().replace("for knots.\n", "for knots.\n{line}") }
}

test "naming a spot that the plan already has only adds a line" with scenarios {
  with_tool(() => {
    expect run_command("", input: exact_courtyard + "use neem\n") == as_asked(exact_plan, "neem")
  })
}

test "named spots are listed in the order of their use lines" with scenarios {
  set_time_limit(120s)
  with_tool(() => {
    expect run_command("", input: "use hall\nuse kitchen\n" + courtyard)
      == as_asked(courtyard_plan, "hall, kitchen")
  })
}

test "a named spot gets a rope, even if that takes another sandbag" with scenarios {
  site_text = exact_courtyard + "use kitchen  # the socket is here\n"
  stdout = """
    Take the banners down before gusts pass 35 km/h.
    Without them, the mast holds in gusts up to 60 km/h. Keep everyone away above that.

    Anchor   Place   Cut length  Tight length  Tension  Sandbags
    kitchen  4,-6.5      12.7 m       10.70 m    23 kg         8
    tulsi    6,3         12.1 m       10.06 m    23 kg         8
    hall     -8,2.5      13.3 m       11.25 m    32 kg         8

    Bring 24 sandbags of 25 kg and 38.1 m of rope, with 2 m of each length for knots.
    As you asked, the ropes include: kitchen.
    Set the tensions at the anchors, in still air, with the pole upright.

    Every rope clears the procession path, even when it's slack.
    Left out, as a rope from there would be too low over the path: gate.

    Lean and rope tensions at 35 km/h, with everything up:
    Wind from  Lean  kitchen  tulsi   hall
    N          0.6°     3 kg  56 kg  48 kg
    NE         0.4°     9 kg  58 kg  28 kg
    E          0.2°    28 kg  45 kg  16 kg
    SE         0.2°    48 kg  22 kg  18 kg
    S          0.5°    58 kg   5 kg  35 kg
    SW         0.6°    51 kg   2 kg  54 kg
    W          0.2°    21 kg   5 kg  51 kg
    NW         0.3°     2 kg  28 kg  50 kg

    At worst, the pole leans 0.7° and a rope carries 64 kg.
    The hinge and its base must take 133 kg down and 8 kg sideways.
    The pole's own strength wasn't checked.

    """
  with_tool(() => {
    expect run_command("", input: site_text) == CommandResult { stdout }
  })
}

test "a plan with no banners gives one limit, and lists what's left out and what's in the way"
    with scenarios {
  site_text = """
    pole height=8 collar=6.5 diameter=0.1 weight=35
    lamp height=7.8 area=0.3 weight=12
    rope stretch=1.5 at=200 safe-load=350 diameter=0.012 weight=0.1
    wind banners=30 storm=55
    sandbag weight=25
    anchor tulsi 7,4 friction=0.5
    anchor well 7,-4 friction=0.5
    anchor hall -7,0 friction=0.5
    anchor gate 12,4 friction=0.5
    path width=2 headroom=2.5 9,4 20,4
    path width=2 headroom=2.5 9.001,-4 20,-4
    path width=2 headroom=2.5 0,12 0,-12
    """
  stdout = """
    There are no banners, and the mast holds in gusts up to 55 km/h. Keep everyone away above that.

    Anchor  Place  Cut length  Tight length  Tension  Sandbags
    well    7,-4       12.4 m       10.36 m    12 kg         8
    tulsi   7,4        12.4 m       10.36 m    12 kg         8
    hall    -7,0       11.6 m        9.55 m    23 kg         9

    Bring 25 sandbags of 25 kg and 36.4 m of rope, with 2 m of each length for knots.
    Set the tensions at the anchors, in still air, with the pole upright.

    Every rope clears the procession path, even when it's slack.
    Left out, as a rope from there would be too low over the path: gate.
    Fence off what stands in the path or within 1 m of it: the pole, tulsi.

    Lean and rope tensions at 55 km/h, with everything up:
    Wind from  Lean   well  tulsi   hall
    N          1.4°   5 kg  59 kg  59 kg
    NE         0.7°   9 kg  47 kg  32 kg
    E          0.1°  24 kg  24 kg  16 kg
    SE         0.7°  47 kg   9 kg  32 kg
    S          1.4°  59 kg   5 kg  59 kg
    SW         1.1°  41 kg   3 kg  59 kg
    W          0.2°   9 kg   9 kg  43 kg
    NW         1.1°   3 kg  41 kg  59 kg

    At worst, the pole leans 1.6° and a rope carries 66 kg.
    The hinge and its base must take 129 kg down and 5 kg sideways.
    The pole's own strength wasn't checked.

    """
  with_tool(() => {
    expect run_command("", input: site_text) == CommandResult { stdout }
  })
}

test "a file from Notepad, with a name in Devanagari and fractions in its settings, gets its plan"
    with scenarios {
  lines = """
    pole height=8 collar=6.5 diameter=0.1 weight=35
    lamp height=7.8 area=0.3 weight=12
    rope stretch=1.5 at=200 safe-load=350 diameter=0.012 weight=0.1 knots=1.25 tolerance=10 # polyester
    banner height=5 area=2 weight=1
    wind banners=30 storm=55
    sandbag weight=12.5 safety=2
    anchor तुलसी 7,4 friction=0.5
    anchor well 7,-4 friction=0.5
    anchor hall -7,0 friction=0.5

    """
  site_text = "\u{feff}" + lines.replace("\n", "\r\n")
  stdout = """
    Take the banners down before gusts pass 36 km/h.
    Without them, the mast holds in gusts up to 55 km/h. Keep everyone away above that.

    Anchor  Place  Cut length  Tight length  Tension     Range  Sandbags
    well    7,-4       11.6 m       10.36 m    20 kg  18-22 kg        22
    तुलसी    7,4        11.6 m       10.36 m    20 kg  18-22 kg        22
    hall    -7,0       10.8 m        9.55 m    36 kg  32-40 kg        23

    Bring 67 sandbags of 12.5 kg and 34.0 m of rope, with 1.25 m of each length for knots.
    Set the tensions at the anchors, in still air, with the pole upright.
    Measure them each day with the pole upright, and keep each within its range.

    No procession path was given, so headroom wasn't checked.

    Lean and rope tensions at 36 km/h, with everything up:
    Wind from  Lean   well   तुलसी   hall
    N          1.0°   4 kg  60 kg  58 kg
    NE         0.5°  10 kg  49 kg  33 kg
    E          0.1°  30 kg  30 kg  26 kg
    SE         0.5°  49 kg  10 kg  33 kg
    S          1.0°  60 kg   4 kg  58 kg
    SW         0.7°  41 kg   2 kg  60 kg
    W          0.1°  11 kg  11 kg  49 kg
    NW         0.7°   2 kg  41 kg  60 kg

    At worst, the pole leans 1.3° and a rope carries 67 kg.
    The hinge and its base must take 132 kg down and 6 kg sideways.
    The pole's own strength wasn't checked.

    """
  with_tool(() => {
    expect run_command("", input: site_text) == CommandResult { stdout }
  })
}
