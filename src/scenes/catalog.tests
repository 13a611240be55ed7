const between_words = ascii_set_where(c => not c.is_letter())

fn things_in(text: Str) -> List<Thing> {
  lowered = text.lower_ascii()
  Thing.all.filter(thing => lowered.split_in(between_words).has(thing.name))
}

test "a setup names its own thing and no other, and a hint names none" {
  thing = each(Thing.all)
  expect things_in(scene_of(thing).setup) == [thing]
  expect things_in(scene_of(thing).hint).is_empty()
}

test "no two incidents share a hint, a deed or a confession" {
  var texts = List<Text>()
  for thing in Thing.all {
    written = scene_of(thing)
    texts.push(written.hint)
    for choice in [written.familiar, written.polite] {
      texts.extend([choice.deed, choice.hurt, choice.glad])
    }
  }

  expect Set.of(texts).size == texts.size
}
