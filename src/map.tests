import ./pictures

fn drawn(layout_text: Str) -> Text {
  speakers = layout.parse(layout_text)
  mix = fit.best_mix([speakers[0].direction], 0, -90)
  draw(mix, speakers, sphere.direction(0.0, 90.0), -90, ["Order: 0"])
}

test "speakers and the spot are marked where they are" {
  svg = drawn("name,x,y,z,muted\nleft,0,1,0,no\nright,0,-1,0,yes")
  expect svg.count("<circle cx='181.4' cy='200.0' r='4.5' fill='#222222'") == 4
  expect svg.count("<circle cx='458.6' cy='200.0' r='4.5' fill='#ffffff'") == 4
  expect svg.count("d='M320.0 31.0l9 9 -9 9 -9 -9Z'") == 4
  expect svg.contains(">Order: 0</text>")
}

test "a speaker's name can't break the picture" {
  expect drawn("name,x,y,z\n<b>&\u{1},1,0,0").contains(">&lt;b&gt;&amp;\u{fffd}</text>")
}

test "a row of cells at the lowest elevation isn't speckled with gray" {
  lowest = each(-19, -35, -47)
  mix = fit.best_mix([sphere.direction(0.0, 90.0)], 0, lowest)
  panel = pictures.panels(draw(mix, [], mix.speakers[0], lowest, []))[0]
  for azimuth in -179..180 by 2 {
    expect panel.color_at(azimuth, lowest) == "#e8703f"
    expect panel.color_at(azimuth, lowest - 2) == "#e6e6e6"
  }
}
