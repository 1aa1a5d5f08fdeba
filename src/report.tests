import ./samples { square, surveyed, with_tolerance }

// The spots whose names begin with "low" stand in the path, and the square's own are clear of it.
const beside_a_path = square + """
  anchor low1 9,9 friction=0.5
  anchor low2 9,12 friction=0.5
  anchor low3 9,15 friction=0.5
  path width=1 headroom=2 9,8 9,20

  """

fn refusal(text: Str, named: [Text]) -> Text {
  lines = named.map(name => "use {name}\n")
  yard = surveyed(text.replace("rope ", "rope max-count=100 ") + lines.join(""))
  _ = plan.make(yard) catch failure { return explain(yard, failure) }
  panic("it was given a plan")
}

type OneOfSeven = Size where it < 7

test "a refusal gives just the named spots that are too low, in their lines' order" (
  drawn: List<OneOfSeven>,
) {
  spots = surveyed(beside_a_path).site.spots
  named = Set.of(drawn.map(spot => spots[spot].name)).keys()
  low = named.filter(name => name.starts_with("low"))

  // This rope is too weak for any layout.
  text = refusal(beside_a_path.replace("safe-load=300", "safe-load=2"), named)
  if low.is_empty() {
    expect not text.contains("named spots")
    expect text.contains("would be too low over the path: low1, low2, low3.\n")
  } else {
    expect text == """
      No safe layout was found.
      A rope from these named spots would be too low over the path: {low.join(", ")}.
      Only layouts that include these were tried: {named.join(", ")}.

      """
  }
}

test "a refusal gives a named spot that's too low, even if there are too many mixes as well" {
  var text = with_tolerance(beside_a_path, 20), named: List<Text> = ["low2"]
  for i in 0..60 {
    text += "anchor a{i} {i - 20},-9 friction=0.5\n"
    named.push("a{i}")
  }

  expect refusal(text, named).contains("found.\nA rope from these named spots")
  expect refusal(text, named).contains("path: low2.\nOnly layouts")
}

test "a list of names is safe to print, and an empty one gives no note" {
  expect names_note("Mind", ["well", "ga\u{1b}te"]) == "Mind: well, ga\u{fffd}te.\n"
  expect names_note("Mind", []) == ""
}
