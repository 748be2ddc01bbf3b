fn starts_folded(post: Str) -> Bool { plan_unless_folded(post) is none }

test "a post starts folded just past README.md's limits" {
  expect not starts_folded("é".repeat(2_000)) and starts_folded("é".repeat(2_001))
  for (start, unit, most) in [
    ("", "http://a ", 200),
    ("", "```\nx\n```\n", 18),
    ("```\n", "\tx\n", 190),
    ("```\nx", "\u{200b}", 189),
  ] {
    expect not starts_folded("{start}{unit.repeat(most)}")
    expect starts_folded("{start}{unit.repeat(most + 1)}")
  }
}

fn links(count: Size) -> Text { "http://a ".repeat(count) }

test "code blocks wait past 100 points, and are left as they were typed past 2,000" {
  code = "\n```\nx"  // This is 11 points.
  expect not plan("{links(89)}{code}").delays_blocks and plan("{links(90)}{code}").delays_blocks
  expect plan("{links(1_989)}{code}").blocks.last() == :code("", "x")
  expect plan("{links(1_990)}{code}").blocks == [:prose("{links(1_990)}{code}")]
}

test "layout waits past 100 points, 100 lines, or 200 bytes beyond ASCII" {
  for (unit, most) in [("http://a ", 100), ("x\n", 100), ("é", 200)] {
    expect not plan(unit.repeat(most)).delays_layout and plan(unit.repeat(most + 1)).delays_layout
  }
}

expect plan("```js\nx").delays_colors and not plan("```\nx").delays_colors
