import ./miller { hkl }

// The letters of the centrings that allow a reflection.
fn allowed_by(triple: Hkl) -> Text {
  Centring.all.filter(centring => centring.allows(triple)).map(centring => centring.letter).join("")
}

test allowed_by {
  hkl(1, 0, 0)   => "PA"
  hkl(0, 1, 0)   => "PB"
  hkl(0, 0, 3)   => "PCR"
  hkl(1, 1, 0)   => "PCIR"
  hkl(1, 0, 1)   => "PBIR"
  hkl(0, 1, 1)   => "PAI"
  hkl(-1, 1, -1) => "PABCF"
  hkl(-2, 0, 0)  => "PABCIF"
}

test "a centring is read from its letter, in either case" {
  centring = each(Centring.all)
  expect Centring.read("{centring}") == centring
  expect Centring.read(centring.letter.lower_ascii()) == centring
  expect Centring.read(each("", "H", "FF")) is none
}
