fn drawn(layout_text: Str) -> Text {
  speakers = layout.parse(layout_text)
  mix = fit.best_mix([speakers[0].direction], 0, -90)
  draw(mix, speakers, sphere.direction(0.0, 90.0), -90, ["Order: 0"])
}

test "speakers and the spot are marked where they are" {
  svg = drawn("name,x,y,z,muted\nleft,0,1,0,no\nright,0,-1,0,yes")
  expect svg.count("<circle cx='181.4' cy='200.0' r='4.5' fill='#222222'") == 4
  expect svg.count("<circle cx='458.6' cy='200.0' r='4.5' fill='#ffffff'") == 4
  expect svg.count("d='M320.0 31.0l9 9 -9 9 -9 -9Z'") == 4
  expect svg.contains(">Order: 0</text>")
}

test "a speaker's name can't break the picture" {
  expect drawn("name,x,y,z\n<b>&\u{1},1,0,0").contains(">&lt;b&gt;&amp;\u{fffd}</text>")
}
