import ./centring { Centring }
import ./list_check { read_entries }
import ./samples { Shape, copper }

fn printed(shape: Shape, centring: Centring) -> Text {
  experiment = Experiment(shape.cell(), centring, copper)
  var bytes = List<u8>()
  write(experiment, Camera { radius: 57.3 }, experiment.families(), piece => bytes.extend(piece))
  bytes.into_text() else panic("the list is text")
}

test "each printed multiplicity counts the different triples printed under it" {
  text = printed(each(Shape.all), each(Centring.all))
  entries = read_entries(text)
  for family in entries {
    expect family.columns.last()?.to_int() == family.triples.size
  }

  triples = entries.flat_map(family => family.triples)
  expect Set.of(triples).size == triples.size
  expect text.contains("Found   {triples.size} reflections in {entries.size} families\n")
}
