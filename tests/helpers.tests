import groups { Groups }

// Returns the groups that a text such as "ann bo, cy" lists. The keys are added from left to right.
pub fn groups_of(text: Str, run: Int = 0) -> Groups<Text> {
  var people = Groups<Text>.new(run)
  for group in text.split(',') {
    names = group.words().list()
    for name in names {
      people.add(name)
      people.merge(names[0], name)
    }
  }

  people
}

// Returns the members of a key's group, as in "ann bo".
pub fn group_with(people: Groups<Text>, name: Str) -> Text? {
  (try people.group_of(name)).members().join(" ")
}

// Returns all the groups in the order that they're listed, as in "ann bo, cy".
pub fn listing(people: Groups<Text>) -> Text {
  people.groups().map(group => group.members().join(" ")).join(", ")
}

// Returns "bo di, cy ed" under run number 5. Cy's group has the current handle 5:0, the old handle
// 5:1 and a vacant node. stored_samples.tests has its snapshot, so this can never change.
pub fn sample() -> Groups<Text> {
  var people = groups_of("ann, bo, cy, di, ed", run: 5)
  for name in ["ann", "cy"] { _ = people.handle_of(name) }
  for (a, b) in [("ann", "cy"), ("ann", "ed"), ("bo", "di")] { people.merge(a, b) }
  people.remove("ann")
  people
}
