import groups { Groups }

// Returns the groups that a text such as "ann bo, cy" lists. The keys are added from left to right.
pub fn groups_of(listing: Str) -> Groups<Text> {
  var people = Groups<Text>.new()
  for group in listing.split(',') {
    names = group.words().list()
    for name in names {
      people.add(name)
      people.merge(names[0], name)
    }
  }

  people
}

// Returns the members of a key's group, as in "ann bo".
pub fn group_with(people: Groups<Text>, name: Str) -> Text? {
  (try people.group_of(name)).members().join(" ")
}
