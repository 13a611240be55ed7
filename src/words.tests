test "a name is read as any unknown word would be, beside any piece of a rewording" {
  (wording, _) = each(rewordings)
  for at in 0..=wording.size {
    start = wording.slice(0, at) else continue
    end = wording[at..]

    // A letter right beside the name would make it another word.
    before = if start.bytes.last() is some('a'..='z') { "{start} " } else { "{start}" }
    after = if end.get(0) is some('a'..='z') { " {end}" } else { "{end}" }
    place = read(before).size
    for thing in Thing.all {
      var expected = read("{before}zzz{after}")
      expected[place] = :name(thing)
      line = "{before}{thing.name}{after}"
      expect (line, read(line)) == (line, expected)
    }
  }
}
