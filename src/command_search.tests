// Sites whose best layout is hard to find, and the most sandbags that each may take.
import server/scenarios { CommandResult, run_command }
import ./main { with_tool }
import ./samples { courtyard, just_enough_room }

// The total that a site's plan says to bring.
fn bags_planned(site_text: Str) -> Int { bags_in(run_command("", input: site_text)) }

fn bags_in(result: CommandResult) -> Int {
  expect result.exit_code == 0
  (_, some(rest)) = result.stdout.cut_text("\nBring ") else panic("a plan has a total")
  rest.cut(' ').0.to_int() else panic("the total is a number")
}

test "four ropes get a plan when each spot has just enough room for its bags" with scenarios {
  with_tool(() => { expect bags_planned(just_enough_room) <= 16 })
}

test "three ropes get a plan when each spot has just enough room for its bags" with scenarios {
  site_text = """
    pole height=12 collar=8.1 diameter=0.15 weight=32
    lamp height=11.8 area=0.1 weight=16
    banner height=9.6 area=0.9 weight=1
    banner height=7.7 area=1.8 weight=1
    rope stretch=10 at=200 safe-load=800 diameter=0.012 weight=0.1 max-count=3
    wind banners=20 storm=28
    sandbag weight=15
    anchor neem -3.3,-8.7 friction=0.8 max-bags=14
    anchor tulsi 3.5,4.8 friction=0.5 max-bags=22
    anchor hall -6.6,2.1 friction=0.3 max-bags=13
    path width=2 headroom=3.5 -13.6,3.1 0,-2.5 0.9,14
    """
  with_tool(() => { expect bags_planned(site_text) <= 49 })
}

test "a strong rope takes no more sandbags than a weaker one would" with scenarios {
  site_text = """
    pole height=10 collar=8.4 diameter=0.1 weight=27 max-lean=8
    lamp height=9.8 area=0.1 weight=16
    lamp height=9.8 area=0.5 weight=16
    banner height=8.6 area=0.9 weight=1
    rope stretch=4 at=200 safe-load=800 diameter=0.012 weight=0.1 max-count=3
    wind banners=45 storm=68
    sandbag weight=25
    anchor a0 12.6,1.3 friction=0.5 max-bags=11
    anchor a1 2.8,9.2 friction=0.4
    anchor a2 -5.0,7.0 friction=0.5
    anchor a3 -7.9,2.8 friction=0.4
    anchor a4 -4.2,-2.5 friction=0.6 max-bags=25
    anchor a5 0.7,-11.2 friction=0.6
    anchor a6 3.7,-2.0 friction=0.4
    path width=1.5 headroom=2.5 -9.4,-10.4 -2.5,0.3 7.1,-12.1
    """
  with_tool(() => {
    expect bags_planned(site_text) <= 46
    expect not run_command("", input: site_text).stdout.contains("Fence off")
  })
}

test "a loose lean limit takes no more sandbags than a stricter one would" with scenarios {
  site_text = """
    pole height=8 collar=6.6 diameter=0.15 weight=54 max-lean=8
    banner height=6.2 area=2.8 weight=1
    banner height=5.6 area=0.5 weight=1
    banner height=4.3 area=1.8 weight=1
    rope stretch=1.5 at=200 safe-load=350 diameter=0.012 weight=0.1 max-count=4
    wind banners=32 storm=36
    sandbag weight=15
    anchor a0 12.1,1.6 friction=0.3
    anchor a1 7.5,9.9 friction=0.5 max-bags=7
    anchor a2 1.3,5.3 friction=0.4
    anchor a3 -5.0,6.6 friction=0.7 max-bags=7
    anchor a4 -11.8,2.6 friction=0.5 max-bags=27
    anchor a5 -6.7,-4.1 friction=0.6 max-bags=30
    anchor a6 -3.6,-7.3 friction=0.5
    anchor a7 -0.9,-8.2 friction=0.7
    anchor a8 5.4,-5.4 friction=0.4
    anchor a9 10.7,-0.9 friction=0.3 max-bags=30
    path width=2 headroom=2.5 -9.1,10.6 2.1,-1.4 2.3,13.8
    """
  with_tool(() => { expect bags_planned(site_text) <= 53 })
}

test "a rope to the well, where the ground is slippery, takes at most 27 sandbags" with scenarios {
  set_time_limit(120s)
  site_text = courtyard + "use well\n"
  with_tool(() => {
    result = run_command("", input: site_text)
    expect result.stdout.contains("\nwell ") and bags_in(result) <= 27
  })
}

test "three named spots in nearly one direction share their side's ballast" with scenarios {
  // Starting with next to no tension on the middle rope, the search needed 51 bags.
  set_time_limit(120s)
  site_text = """
    pole height=8 collar=7.1 diameter=0.1 weight=92 max-lean=1
    banner height=6 area=1.2 weight=1
    banner height=4.9 area=2.5 weight=1
    banner height=5.4 area=2.2 weight=1
    rope stretch=4 at=200 safe-load=800 diameter=0.012 weight=0.1 max-count=5
    wind banners=20 storm=56
    sandbag weight=25
    anchor bell -4.5,3.7 friction=0.5 max-bags=27
    anchor neem -7.7,-7.1 friction=0.7 max-bags=24
    anchor near 11.5,-3.8 friction=0.6 max-bags=11
    anchor middle 12.27,-4.05 friction=0.6 max-bags=6
    anchor far 13.71,-4.14 friction=0.6 max-bags=4
    use near
    use middle
    use far
    """
  with_tool(() => { expect bags_planned(site_text) <= 30 })
}

test "six named ropes get a plan when each spot has just enough room for its bags" with scenarios {
  set_time_limit(120s)
  site_text = """
    pole height=7 collar=5.1 diameter=0.1 weight=125 max-lean=1
    rope stretch=1.5 at=200 safe-load=800 diameter=0.012 weight=0.1 max-count=6
    wind banners=32 storm=58
    sandbag weight=25
    banner height=6.1 area=2.3 weight=1
    banner height=4.7 area=3.0 weight=1
    anchor a0 7.6,3.4 friction=0.4 max-bags=2
    anchor a1 3.1,9.4 friction=0.7 max-bags=6
    anchor a2 -5.6,6.0 friction=0.6 max-bags=2
    anchor a3 -7.8,-2.8 friction=0.6 max-bags=7
    anchor a4 -3.4,-10.5 friction=0.3 max-bags=3
    anchor a5 7.4,-7.6 friction=0.8 max-bags=5
    use a0
    use a1
    use a2
    use a3
    use a4
    use a5
    """
  with_tool(() => { expect bags_planned(site_text) <= 25 })
}

test "two named spots with little room don't hide the best of many others" with scenarios {
  // With no max-bags, it gets a plan of 22 bags that keeps to them all.
  set_time_limit(120s)
  site_text = """
    pole height=10 collar=7.5 diameter=0.1 weight=111 max-lean=3
    rope stretch=0.3 at=200 safe-load=800 diameter=0.012 weight=0.1 knots=2 max-count=5 tolerance=0
    wind banners=20 storm=24
    sandbag weight=15 safety=1.5
    lamp height=9.75 area=0.2 weight=22
    banner height=5.1 area=2.6 weight=1
    banner height=8.4 area=3.0 weight=1
    banner height=6.6 area=2.9 weight=1
    anchor a7 0.1,5.1 friction=0.4 max-bags=2
    anchor a8 -1.6,10.6 friction=0.8 max-bags=5
    anchor a11 -6.3,6.6 friction=0.8
    anchor a12 -6.6,4.4 friction=0.7 max-bags=1
    anchor a13 -5.1,1.6 friction=0.7
    anchor a14 -7.3,0.5 friction=0.6
    anchor a15 -8.7,-0.8 friction=0.6
    anchor a16 -3.6,-1.3 friction=0.5
    anchor a17 -9.0,-5.0 friction=0.5
    anchor a18 -8.9,-7.3 friction=0.8 max-bags=6
    anchor a20 -4.1,-8.8 friction=0.5
    anchor a21 -1.1,-5.3 friction=0.8
    anchor a22 -0.4,-6.5 friction=0.8
    anchor a23 1.2,-9.1 friction=0.4
    anchor a24 3.1,-9.5 friction=0.3
    anchor a25 6.8,-9.4 friction=0.6
    anchor a26 3.3,-3.1 friction=0.5
    anchor a27 6.5,-4.1 friction=0.5
    anchor a28 6.9,-3.0 friction=0.7 max-bags=8
    anchor a29 5.5,-1.1 friction=0.5
    use a12
    use a7
    """
  with_tool(() => { expect bags_planned(site_text) <= 24 })
}
