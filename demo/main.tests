test "the demo's font has every character of its credits" {
  var font = letters.block_font(2)
  for (role, names) in credits { expect font.prepare("{role}\n{names}") succeeds }
  expect font.prepare("A B").width == 36
}

test "black and white are encoded at video levels" {
  expect encode_frame([0xff00_0000, 0xffff_ffff])
    == concat(["FRAME\n", [16, 235, 128, 128, 128, 128]])
}
