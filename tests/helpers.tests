import groups { Groups }

// Returns the groups that a text such as "ann bo, cy" lists. The keys are added from left to right.
pub fn groups_of(text: Str) -> Groups<Text> {
  var people = Groups<Text>.new()
  for group in text.split(',') {
    names = group.words().list()
    for name in names {
      people.add(name)
      people.merge(names[0], name)
    }
  }

  people
}

// Returns the members of a key's group, as in "ann bo".
pub fn group_with(people: Groups<Text>, name: Str) -> Text? {
  (try people.group_of(name)).members().join(" ")
}

// Returns all the groups in the order that they're listed, as in "ann bo, cy".
pub fn listing(people: Groups<Text>) -> Text {
  people.groups().map(group => group.members().join(" ")).join(", ")
}
