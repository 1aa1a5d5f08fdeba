// What the command prints for a site that has no safe layout.
import server/scenarios { run_command }
import ./main { refused, with_tool }
import ./samples { courtyard, exact_courtyard, just_enough_room, square, top_heavy }

test "with no safe layout, it says why and exits with 1" with scenarios {
  with_tool(() => {
    expect run_command("", input: square + "path width=2 headroom=3 5,-9 5,9") == refused(1, """
      No safe layout was found.
      No set of up to 4 usable anchors surrounds the pole, with every gap under 180°.
      Left out, as a rope from there would be too low over the path: east.

      """)
    expect run_command("", input: square.replace("safe-load=300", "safe-load=5")) == refused(1, """
      No safe layout was found.
      Of the anchor sets and tensions that were tried:
        25 put more than its safe load on a rope

      """)
  })
}

test "a site is refused if no range fits between the least tension and the safe load"
    with scenarios {
  site_text = """
    pole height=5 collar=4 diameter=0.05 weight=10
    rope stretch=1 at=200 safe-load=35 diameter=0.02 weight=0.5 tolerance=50
    wind banners=10 storm=15
    sandbag weight=25
    anchor a 0,10 friction=0.5
    anchor b 8.66,-5 friction=0.5
    anchor c -8.66,-5 friction=0.5
    """
  with_tool(() => {
    result = run_command("", input: site_text)
    expect result.exit_code == 1 and result.stdout == "" and result.stderr.contains("layout")
    expect run_command("", input: site_text.replace("tolerance=50", "")).exit_code == 0
  })
}

test "a rope that crosses the path at knee height is never said to clear it" with scenarios {
  site_text = """
    pole height=10 collar=8 diameter=0.1 weight=40
    rope stretch=0.01 at=100000 safe-load=3000 diameter=0.001 weight=0.001
    wind banners=3 storm=3
    sandbag weight=25
    anchor a 0,6.12 friction=0.5
    anchor b 5,-3 friction=0.5
    anchor c -5,-3 friction=0.5
    path width=1 headroom=2.5 -3,5.4 3,5.4
    """
  with_tool(() => {
    result = run_command("", input: site_text)
    expect result.exit_code == 1
    expect result.stderr.ends_with("too low over the path: a.\n")
  })
}

test "a site where the pole would only just stand is refused" with scenarios {
  with_tool(() => {
    result = run_command("", input: top_heavy.replace("safe-load=800", "safe-load=165"))
    expect result.exit_code == 1
    expect result.stderr.contains(" would let the pole fall in a wind only a tenth faster\n")
  })
}

test "a site with room for one bag at each spot is refused" with scenarios {
  var site_text: Text = just_enough_room
  for bags in 3..=5 {
    site_text = site_text.replace("max-bags={bags}", "max-bags=1")
  }

  with_tool(() => {
    result = run_command("", input: site_text)
    expect result.exit_code == 1 and result.stdout == "" and result.stderr.contains("sandbags")
  })
}

test "a refusal ends with the named spots, which never override a safety rule" with scenarios {
  with_tool(() => {
    expect run_command("", input: exact_courtyard + "use neem\nuse gate\n") == refused(1, """
      No safe layout was found.
      A rope from these named spots would be too low over the path: gate.
      Only layouts that include these were tried: neem, gate.

      """)

    weak = square.replace("safe-load=300", "safe-load=5")
    expect run_command("", input: weak + "use west\nuse east\n") == refused(1, """
      No safe layout was found.
      Of the anchor sets and tensions that were tried:
        25 put more than its safe load on a rope
      Only layouts that include these were tried: west, east.

      """)
  })
}

test "a refusal blames the named spot whose rope would be too low" with scenarios {
  site_text = courtyard + "use kitchen\nuse gate\n"
  with_tool(() => {
    expect run_command("", input: site_text) == refused(1, """
      No safe layout was found.
      A rope from these named spots would be too low over the path: gate.
      Only layouts that include these were tried: kitchen, gate.

      """)
  })
}

test "a site that names more ropes than could ever be checked with a tolerance is refused"
    with scenarios {
  var site_text = square.replace("rope ", "rope max-count=100 tolerance=20 ")
  for i in 0..each(57, 100) {
    site_text += "anchor a{i} {i - 20},9 friction=0.5\nuse a{i}\n"
  }

  with_tool(() => {
    result = run_command("", input: site_text)
    expect result.exit_code == 1
    expect result.stderr.contains("too many mixes of tensions to check.\nOnly layouts that include")
  })
}
