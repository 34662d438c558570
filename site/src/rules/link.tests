import ./cam { Spoke }
import ./scenes { shaft_with }
import ./shaft { Drive }

test "a link brings back exactly the same toy" (
  scene: SceneId,
  cuts: List<(Drive, Spoke, Radius)>,
) {
  var carved = shaft_with(scenes.all[Int(scene)].solution)
  for (drive, spoke, radius) in cuts { carved.cams[Int(drive)].cut(spoke, radius) }
  gift = Gift { scene, carved }
  expect parse(write(gift)) == gift
}

test "a link that's been cut short or added to is refused" {
  text = write(Gift { scene: :gate, carved: Shaft.blank() })
  for length in 0..text.size { expect parse(text.first_bytes(length)) is none }
  expect parse(text + "AQAA") is none and parse("no" + text) is none
}

test "nonsense doesn't crash the reader" (bytes: List<u8>) {
  _ = parse("gate.{codec.base64_url(bytes)}")
}
