import ./helpers { taught }

fn shepherds_told(tellings: [(ShepherdName, Word, Color)]) -> List<Shepherd> {
  ShepherdName.all.map(name => {
    taught(name, tellings.filter(it => it.0 == name).map(((_, word, fleece)) => (word, fleece)))
  })
}

table Sample | word: Word {
  ember      | "ember"
  dusk       | "dusk"
  both       | "dusk-ember"
}

test "each word is listed once, in order, with just those who were told it" (
  tellings: List<(ShepherdName, Sample, Color)>,
) {
  entries =
    compile(shepherds_told(tellings.map(((name, sample, fleece)) => (name, sample.word, fleece))))
  expected = ["dusk", "dusk-ember", "ember"].filter(word => tellings.any(it => it.1.word == word))
  expect entries.map(entry => entry.word[..]) == expected
  for entry in entries {
    told =
      ShepherdName.all.filter(name => tellings.any(it => it.0 == name and it.1.word == entry.word))
    expect entry.dialects().flat_map(dialect => dialect.users) == told
  }
}

test "hills disagree when what they picture is more than 20 apart" {
  shepherds = shepherds_told([
    (:ada, "ember", dyed(90, 0, 0)),
    (:bram, "ember", dyed(70, 0, 0)),
    (:cora, "ember", dyed(80, 20, 0)),
    (:finn, "ember", dyed(80, 21, 0)),
  ])
  pairs = look_up(shepherds, "ember").disputes_between_hills()
  expect pairs.map(((one, other)) => (one.hill, other.hill)) == [(:fell, :moor)]
}

fn entry_of(pictures: [(ShepherdName, Color)]) -> Entry {
  look_up(shepherds_told(pictures.map(((name, fleece)) => (name, "ember", fleece))), "ember")
}

// Who uses the rows that each dispute between hills compares.
fn compared(pictures: [(ShepherdName, Color)]) -> List<List<ShepherdName>> {
  entry_of(pictures).disputes_between_hills().map(((one, other)) => one.users + other.users)
}

test "a hill's shepherds share a row at 20.98 apart, and not at 21" {
  near = entry_of([(:cora, dyed(0, 0, 0)), (:dunn, dyed(20, 6, 2))])
  expect near.dialects() == [Dialect { hill: :beck, users: [:cora, :dunn], heart: dyed(10, 3, 1) }]
  expect near.disputes_within_hills().is_empty()

  far = entry_of([(:dunn, dyed(20, 5, 4)), (:cora, dyed(0, 0, 0))])
  cora = Dialect { hill: :beck, users: [:cora], heart: dyed(0, 0, 0) }
  dunn = Dialect { hill: :beck, users: [:dunn], heart: dyed(20, 5, 4) }
  expect far.dialects() == [cora, dunn] and far.disputes_within_hills() == [(cora, dunn)]
}

test "hills are compared by their rows, and not by a meaning that nobody holds" {
  fell: List<(ShepherdName, Color)> = [(:ada, dyed(0, 0, 0)), (:bram, dyed(100, 0, 0))]
  expect compared(fell + [(:cora, dyed(50, 0, 0))]) == [[:ada, :cora]]
  expect compared(fell + [(:cora, dyed(79, 0, 0))]) == [[:bram, :cora]]
  expect compared(fell + [(:cora, dyed(80, 6, 2))]).is_empty()
}

test "the nearest two rows go by exact distance" {
  // Cora is 50.01 from Ada, and 50 from Bram.
  expect compared([(:ada, dyed(0, 1, 0)), (:bram, dyed(100, 0, 0)), (:cora, dyed(50, 0, 0))])
    == [[:bram, :cora]]
}

test "a tie goes to the earlier hill's first row, and then to the later hill's" {
  (white, red, blue, purple) = (dyed(0, 0, 0), dyed(90, 0, 0), dyed(0, 0, 90), dyed(90, 0, 90))
  expect compared([(:ada, white), (:bram, purple), (:edda, red), (:finn, blue)]) == [[:ada, :edda]]

  // Ada is as near to Finn as Bram is to Edda.
  expect compared([(:ada, white), (:bram, red), (:edda, purple), (:finn, blue)]) == [[:ada, :finn]]
}
