import ./sample

fn said_of(name: Str) -> Text {
  skirt = sample.skirt()
  step = skirt.steps[skirt.position_of(name) else panic("the skirt has that step")]
  "{instruction(step)} | {outcome(step, drawing.draw(skirt, skirt.chart.sizes[1]))}"
}

expect said_of("dart") == "= max(hip - waist, 4) / 8 | 3.00"
expect said_of("D") == "from B, across hip / 4 + ease | 25.00 across, 20.60 down"
expect said_of("CA") == "line | 58.00"
expect said_of("AF") == "curve, pulled toward G | 22.03"
expect said_of("front dart") == "in AF to I, intake dart - 0.5 | takes up 2.50"

expect said_of("Band")
  == "piece: RS 1, ST 2, TU 1, UR fold, grain U→T, cut 1 on fold | cut from 39.00 by 9.00"

expect said_of("side notch") == "on Side at DE / 3 | DE at 12.51 meets LM at 12.51"

expect said_of("Waist")
  == "sew AF + JN to RS, easing in ease | 38.06 to 37.00 with ease 1.00: agrees, +0.06"
