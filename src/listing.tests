import ./centring { Centring }
import ./samples { Shape, copper }

fn printed(shape: Shape, centring: Centring) -> Text {
  experiment = Experiment(shape.cell(), centring, copper)
  var bytes = List<u8>()
  write(experiment, Camera { radius: 57.3 }, experiment.families(), piece => bytes.extend(piece))
  bytes.into_text() else panic("the list is text")
}

test "each printed multiplicity counts the different triples printed under it" {
  text = printed(each(Shape.all), each(Centring.all))
  var seen = Set<Text>(), families = 0
  for family in text.split('{').list()[1..] {
    (head, some(below)) = family.cut('\n') else panic("a row ends its line")
    triples = below.split('(').list()[1..].map(triple => "{triple.trim()}")
    expect head.words().last()?.to_int() == triples.size
    expect not triples.any(triple => seen.has(triple))
    expect Set.of(triples).size == triples.size
    seen.extend(triples)
    families += 1
  }

  expect text.contains("Found   {seen.size} reflections in {families} families\n")
}
