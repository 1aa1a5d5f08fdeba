// What the command prints with --check.
import server/scenarios { CommandResult, run_command }
import ./main { refused, with_tool }
import ./samples { courtyard, square }

fn judged(exit_code: u8, stdout: Str) -> CommandResult { CommandResult { exit_code, stdout } }

test "the courtyard passes when it's a little tight, even if a use line names a spot with no rope"
    with scenarios {
  site_text = courtyard + """
    rigged neem tension=46 bags=9
    rigged tulsi tension=35 bags=9
    rigged bell tension=32 bags=9
    {each("", "use kitchen")}
    """
  with_tool(() => {
    expect run_command("--check", input: site_text) == judged(0, """
      Take the banners down before gusts pass 37 km/h.
      Without them, the mast holds in gusts up to 62 km/h. Keep everyone away above that.
      It stands the winds asked for.
      The hinge and its base must take 148 kg down and 9 kg sideways.
      The pole's own strength wasn't checked.

      """)
  })
}

test "ropes that are too tight lower the limits, and need more sandbags" with scenarios {
  site_text = courtyard + """
    rigged bell tension=33 bags=9
    rigged neem tension=47 bags=7
    rigged tulsi tension=36 bags=8
    """
  with_tool(() => {
    expect run_command("--check", input: site_text) == judged(1, """
      Take the banners down before gusts pass 28 km/h.
      Without them, the mast holds in gusts up to 47 km/h. Keep everyone away above that.
      It doesn't stand the winds asked for:
        neem needs more sandbags: 9 in all.
        tulsi needs more sandbags: 9 in all.
      The hinge and its base must take 141 kg down and 5 kg sideways.
      The pole's own strength wasn't checked.

      """)
  })
}

test "ropes that have gone slack let the pole lean, and hang too low" with scenarios {
  site_text = courtyard.replace("weight=40", "weight=40 max-lean=1") + """
    rigged neem tension=7 bags=9
    rigged tulsi tension=5 bags=9
    rigged bell tension=5 bags=9
    """
  with_tool(() => {
    expect run_command("--check", input: site_text) == judged(1, """
      Take the banners down before gusts pass 15 km/h.
      Without them, the mast holds in gusts up to 30 km/h. Keep everyone away above that.
      It doesn't stand the winds asked for:
        The pole leans too far.
        neem can hang too low.
        bell can hang too low.
      The hinge and its base must take 74 kg down and 2 kg sideways.
      The pole's own strength wasn't checked.

      """)
  })
}

test "a low or overloaded rope isn't safe in still air, but max-count and max-bags don't apply"
    with scenarios {
  site_text = courtyard.replace("safe-load=350", "safe-load=100 max-count=3") + """
    rigged gate tension=110 bags=30
    rigged well tension=30 bags=20
    rigged neem tension=125 bags=10
    rigged hall tension=10 bags=20
    """
  with_tool(() => {
    expect run_command("--check", input: site_text) == judged(1, """
      The mast isn't safe even in still air. Keep everyone away.
      It doesn't stand the winds asked for:
        gate can hang too low.
        gate is overloaded.
        neem is overloaded.
        neem needs more sandbags: 17 in all.
      The pole's own strength wasn't checked.

      """)
  })
}

test "readings under their least tension are all that's reported" with scenarios {
  site_text = courtyard + """
    rigged neem tension=2 bags=0
    rigged tulsi tension=1 bags=8
    rigged bell tension=0 bags=8
    """
  with_tool(() => {
    expect run_command("--check", input: site_text) == judged(1, """
      The mast isn't safe even in still air. Keep everyone away.
      It doesn't stand the winds asked for:
        tulsi needs at least 2 kg.
        bell needs at least 2 kg.
      The pole's own strength wasn't checked.

      """)
  })
}

test "the check gives the load that overtightened ropes put on the hinge" with scenarios {
  site_text = courtyard + """
    rigged kitchen tension=200 bags=40
    rigged tulsi tension=200 bags=40
    rigged hall tension=270 bags=50
    """
  with_tool(() => {
    expect run_command("--check", input: site_text) == judged(0, """
      Take the banners down before gusts pass 64 km/h.
      Without them, the mast holds in gusts up to 113 km/h. Keep everyone away above that.
      It stands the winds asked for.
      The hinge and its base must take 548 kg down and 22 kg sideways.
      The pole's own strength wasn't checked.

      """)
  })
}

test "with no path, the check says that headroom wasn't checked, pass or fail" with scenarios {
  pathless = courtyard.replace("path ", "# path ")
  sound = pathless + """
    rigged gate tension=40 bags=20
    rigged shoerack tension=35 bags=20
    rigged kitchen tension=35 bags=20
    """
  falling = pathless + "rigged tulsi tension=20 bags=8\nrigged kitchen tension=20 bags=8"
  with_tool(() => {
    expect run_command("--check", input: sound) == judged(0, """
      Take the banners down before gusts pass 51 km/h.
      Without them, the mast holds in gusts up to 90 km/h. Keep everyone away above that.
      It stands the winds asked for.
      No procession path was given, so headroom wasn't checked.
      The hinge and its base must take 232 kg down and 16 kg sideways.
      The pole's own strength wasn't checked.

      """)
    expect run_command("--check", input: falling) == judged(1, """
      The mast isn't safe even in still air. Keep everyone away.
      It doesn't stand the winds asked for:
        The pole can fall.
      No procession path was given, so headroom wasn't checked.
      The pole's own strength wasn't checked.

      """)
  })
}

test "a mast that fails gets the load on its hinge up to its limit, and not in the site's winds"
    with scenarios {
  site_text = """
    pole height=6 collar=5.1 diameter=0.1 weight=72 max-lean=10
    rope stretch=1 at=200 safe-load=900 diameter=0.032 weight=0.7
    wind banners=34 storm=70
    sandbag weight=25
    lamp height=6 area=0.3 weight=16
    anchor a0 2.9,1.8 friction=0.5
    anchor a1 -1.7,-0.2 friction=0.4
    anchor a2 1.4,-1.8 friction=0.6
    rigged a0 tension=7 bags=10
    rigged a1 tension=18 bags=10
    rigged a2 tension=38 bags=10
    """
  with_tool(() => {
    expect run_command("--check", input: site_text) == judged(1, """
      There are no banners, and the mast holds in gusts up to 37 km/h. Keep everyone away above that.
      It doesn't stand the winds asked for:
        The pole leans too far.
        a0 needs more sandbags: 23 in all.
        a1 needs more sandbags: 39 in all.
      No procession path was given, so headroom wasn't checked.
      The hinge and its base must take 222 kg down and 9 kg sideways.
      The pole's own strength wasn't checked.

      """)
  })
}

test "the check needs a rigged line, and one rope lets the pole fall" with scenarios {
  with_tool(() => {
    expect run_command("--check site") == refused(2, "guyropes: there's no rigged line\n")
    expect run_command("--check", input: square + "rigged east tension=9 bags=9") == judged(1, """
      The mast isn't safe even in still air. Keep everyone away.
      It doesn't stand the winds asked for:
        The pole can fall.
      No procession path was given, so headroom wasn't checked.
      The pole's own strength wasn't checked.

      """)
  })
}

test "bags that only hold in a calm give a limit of 0 km/h" with scenarios {
  site_text = """
    pole height=10 collar=8 diameter=0.1 weight=40
    banner height=6 area=9 weight=2
    rope stretch=1 at=200 safe-load=300 diameter=0.01 weight=0.07
    wind banners=30 storm=54
    sandbag weight=1 safety=10
    anchor north 0,6 friction=0.5
    anchor east 6,0 friction=0.5
    anchor south 0,-6 friction=0.5
    anchor west -6,0 friction=0.5
    rigged north tension=50 bags=1026
    rigged east tension=50 bags=1026
    rigged south tension=50 bags=1026
    rigged west tension=50 bags=1026
    """
  with_tool(() => {
    expect run_command("--check", input: site_text) == judged(1, """
      Take the banners down before gusts pass 0 km/h.
      Without them, the mast holds in gusts up to 1 km/h. Keep everyone away above that.
      It doesn't stand the winds asked for:
        north needs more sandbags: 1766 in all.
        east needs more sandbags: 1766 in all.
        south needs more sandbags: 1766 in all.
        west needs more sandbags: 1766 in all.
      No procession path was given, so headroom wasn't checked.
      The hinge and its base must take 205 kg down and 1 kg sideways.
      The pole's own strength wasn't checked.

      """)
  })
}

test "a mast that can fall in the site's winds still gets the limits that it's safe for"
    with scenarios {
  site_text = """
    pole height=9 collar=7.6 diameter=0.1 weight=45
    rope stretch=3 at=200 safe-load=350 diameter=0.016 weight=0.115
    wind banners=19 storm=36
    sandbag weight=25
    lamp height=9 area=0.2 weight=11
    banner height=6.3 area=1.1 weight=1
    anchor a 3.9,2.2 friction=0.5
    anchor b -1.6,2.5 friction=0.5
    anchor c 0.6,-2.5 friction=0.5
    rigged c tension=78 bags=11
    rigged a tension=16 bags=5
    rigged b tension=66 bags=10
    """
  with_tool(() => {
    expect run_command("--check", input: site_text) == judged(1, """
      Take the banners down before gusts pass 23 km/h.
      Without them, the mast holds in gusts up to 31 km/h. Keep everyone away above that.
      It doesn't stand the winds asked for:
        The pole can fall.
      No procession path was given, so headroom wasn't checked.
      The hinge and its base must take 217 kg down and 2 kg sideways.
      The pole's own strength wasn't checked.

      """)
  })
}
