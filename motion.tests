const pal = FieldRate { fields: 50 }
const ntsc = FieldRate { fields: 60_000, seconds: 1001 }

fn distance_after(rate: FieldRate, speed: Speed, fields: Int) -> Distance {
  rate.distance(rate.ticks_per_field(speed) * fields)
}

test distance_after {
  pal, :per_field(2.25), 1              => Distance { pixels: 2, numerator: 1, denominator: 4 }
  pal, :per_second(125), 50             => Distance { pixels: 125, numerator: 0, denominator: 1 }
  pal, :per_second(0), 50               => Distance { pixels: 0, numerator: 0, denominator: 1 }
  ntsc, :per_second(120), 1             => Distance { pixels: 2, numerator: 1, denominator: 500 }
  ntsc, :per_second(0.001), 60_000_000  => Distance { pixels: 1001, numerator: 0, denominator: 1 }
  ntsc, :per_field(0.1), 10_000_000_000 => Distance { pixels: 1_000_000_000, numerator: 0, denominator: 1 }
}

test "a whole period of fields covers the speed times its seconds" (rate: FieldRate, pace: u16) {
  speed = Speed.per_second(Thousandths.units(Int(pace) * 1000))
  distance = distance_after(rate, speed, rate.fields)
  expect distance.pixels == Int(pace) * rate.seconds and distance.numerator == 0
}

expect pal.subpixels(pal.ticks_per_field(:per_field(2.25))) == 576
expect ntsc.subpixels(ntsc.ticks_per_field(:per_field(0.999))) == 255
