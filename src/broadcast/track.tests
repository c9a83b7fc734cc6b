test "a track holds each value until its next glide, and the last one to the end" {
  var track = Track(:translate, [0, 0])
  track.glide(250, 500, [10, -5])
  track.jump(500, [3, 3])
  svg = track.animation(1000).xml()
  expect svg.starts_with(
    `<animateTransform attributeName="transform" type="translate" dur="1000ms"`
  )
  expect svg.contains(`keyTimes="0.000000;0.250000;0.500000;0.500000;1.000000"`)
  expect svg.contains(`values="0 0;0 0;10 -5;3 3;3 3"`)
  expect svg.count(ease) == 4
}

test "shown content is hidden before its start and after its end" {
  svg = shown("<text>Hello</text>", 200, 800, 1000, fade: 100).xml()
  expect svg.contains(`keyTimes="0.000000;0.200000;0.300000;0.700000;0.800000;1.000000"`)
  expect svg.contains(`values="0;0;1;1;0;0"`)
}
