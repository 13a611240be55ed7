// What there is to fall out over, and which of those things are related.

pub type Subject = belongings | money | ambitions | company | chores

// Each incident is known by one thing, whose name is the word that the player types.
pub table Thing | subject: Subject {
  spoon         | :belongings
  umbrella      | :belongings
  sweater       | :belongings
  lasagna       | :belongings
  bicycle       | :belongings
  shelf         | :belongings
  pizza         | :money
  taxi          | :money
  heater        | :money
  lamp          | :money
  ticket        | :money
  rug           | :money
  oboe          | :ambitions
  loaf          | :ambitions
  novel         | :ambitions
  mustache      | :ambitions
  vase          | :ambitions
  puppet        | :ambitions
  cupcake       | :company
  quiz          | :company
  suitcase      | :company
  thermometer   | :company
  telescope     | :company
  bus           | :company
  fern          | :chores
  skillet       | :chores
  shirt         | :chores
  wardrobe      | :chores
  faucet        | :chores
  freezer       | :chores
}

// The subjects form a ring, so each has two neighbors.
table neighbors(subject: Subject) -> (Subject, Subject) {
  :belongings => (:chores, :money)
  :money      => (:belongings, :ambitions)
  :ambitions  => (:money, :company)
  :company    => (:ambitions, :chores)
  :chores     => (:company, :belongings)
}

pub fn Subject.is_related_to(self, other: Subject) -> Bool {
  // They're at most one place apart, in the order that Subject lists them or around its ends.
  claim result == ((Int(self) - Int(other)).abs() is 0 | 1 | 4)

  (left, right) = neighbors(self)
  other == self or other == left or other == right
}

claim every a: Subject {
  every b: Subject { a.is_related_to(b) == b.is_related_to(a) }
}

expect Subject.all.all(a => Subject.all.count(b => a.is_related_to(b)) == 3)
expect Subject.all.all(subject => Thing.all.count(thing => thing.subject == subject) == 6)
