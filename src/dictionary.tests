import ./sense { Example }

fn shepherds_told(lessons: [(ShepherdName, Word, Color)]) -> List<Shepherd> {
  var shepherds = ShepherdName.all.map(name => Shepherd(name))
  for (name, word, fleece) in lessons {
    shepherds[Int(name)].learn(word, Example { day: 1, sheep: :hob, fleece, source: :player })
  }

  shepherds
}

table Sample | word: Word {
  ember      | "ember"
  dusk       | "dusk"
  both       | "dusk-ember"
}

test "each word is listed once, in order, with just those who were told it" (
  lessons: List<(ShepherdName, Sample, Color)>,
) {
  entries =
    compile(shepherds_told(lessons.map(((name, sample, fleece)) => (name, sample.word, fleece))))
  expected = ["dusk", "dusk-ember", "ember"].filter(word => lessons.any(it => it.1.word == word))
  expect entries.map(entry => entry.word[..]) == expected
  for entry in entries {
    told =
      ShepherdName.all.filter(name => lessons.any(it => it.0 == name and it.1.word == entry.word))
    expect entry.dialects().flat_map(dialect => dialect.users) == told
  }
}

test "hills disagree when what they picture is more than 20 apart" {
  shepherds = shepherds_told([
    (:ada, "ember", dyed(90, 0, 0)),
    (:bram, "ember", dyed(70, 0, 0)),
    (:cora, "ember", dyed(80, 20, 0)),
    (:finn, "ember", dyed(80, 21, 0)),
  ])
  pairs = look_up(shepherds, "ember").disagreements()
  expect pairs.map(((one, other)) => (one.hill, other.hill)) == [(:fell, :moor)]
}
