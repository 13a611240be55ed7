// The hidden ledge: all that the roommate remembers, and the only code that can change it.
import ./things { Thing }

pub const edge = 4

// It takes this many incidents to fall. Fewer just hang on the edge.
const several = 3

pub type Position = Int where 0 <= it <= edge
pub type Feeling = slight | kindness

// A slight is cleared after it fell, or caught before. A kindness is thanked, or taken back by an
// apology.
pub type Outcome = cleared | caught | thanked | taken_back

// A spoken incident holds the trifle that its outburst was supposedly about.
pub type Status = waiting(Position) | spoken(Thing) | resolved(Outcome)

pub data Incident { thing: Thing, feeling: Feeling, status: Status = :waiting(0) }

// The incidents are in the order that they happened.
pub type Ledge { pub readonly incidents: List<Incident> = [] }
  // No incident is counted twice.
  claim every i in 0..@incidents.size {
    every j in 0..i { @incidents[i].thing != @incidents[j].thing }
  }
  // He never thanks you for a slight, or forgives you for a kindness.
  claim every incident in @incidents {
    if incident.status is :resolved(outcome) {
      (outcome is :thanked | :taken_back) == (incident.feeling == :kindness)
    }
  }
  // None is forgotten or rewritten, or falls twice, and what's resolved stays resolved.
  claim every method { only_moves_on(old @incidents, @incidents) }

pub spec fn only_moves_on(before: [Incident], after: [Incident]) -> Bool {
  before.size <= after.size and every i in 0..before.size {
    after[i].thing == before[i].thing
      and after[i].feeling == before[i].feeling
      and can_become(before[i].status, after[i].status)
  }
}

spec fn can_become(before: Status, after: Status) -> Bool {
  match before {
    :waiting(from) => if after is :waiting(to) { from <= to } else { true }
    :spoken(_) => after == before or after is :resolved(_)
    :resolved(_) => after == before
  }
}

pub spec fn fell(before: Incident, after: Incident) -> Bool {
  before.status is :waiting(_) and after.status is :spoken(_)
}

pub fn Ledge.new() -> Ledge { Ledge {} }

pub fn Ledge.remembers(self, thing: Thing) -> Bool {
  @incidents.any(incident => incident.thing == thing)
}

// What hasn't happened yet is treated like any other unknown word, so it gives nothing away.
pub fn Ledge.remembered(self, named: [Thing]) -> List<Thing> {
  claim result == named.filter(thing => @incidents.any(past => past.thing == thing))

  named.filter(thing => @remembers(thing))
}

table worth(status: Status, feeling: Feeling) -> Int {
  :resolved(:thanked)    | _         => 2
  :resolved(:caught)     | _         => 1
  :resolved(:cleared)    | _         => 0
  :resolved(:taken_back) | _         => -2
  _                      | :kindness => 1
  :waiting(_)            | :slight   => -1
  :spoken(_)             | :slight   => -2
}

// The scoring as README.md gives it. It's kept apart from `worth`, so one slip can't change both.
spec fn points(incident: Incident) -> Int {
  match (incident.feeling, incident.status) {
    (:kindness, :resolved(:thanked)) => 2
    (:kindness, :resolved(:taken_back)) => -2
    (:kindness, _) => 1
    (:slight, :waiting(_)) => -1
    (:slight, :spoken(_)) => -2
    (:slight, :resolved(:caught)) => 1
    (:slight, :resolved(_)) => 0
  }
}

// The score is worked out from the incidents and never stored, so none can add to it twice.
pub fn Ledge.warmth(self) -> Int {
  claim result == @incidents.sum(incident => points(incident))

  @incidents.sum(incident => worth(incident.status, incident.feeling))
}

// Returns where a new trifle pushes this incident, or none if it doesn't touch it.
fn Incident.pushed_to(self, trifle: Thing) -> Position? {
  :waiting(position) = @status else return none
  if not @thing.subject.is_related_to(trifle.subject) { return none }
  push = if @thing.subject == trifle.subject { 2 } else { 1 }
  min(position + push, edge)
}

fn Incident.after_push(self, trifle: Thing, is_outburst: Bool) -> Incident {
  position = @pushed_to(trifle) else return self
  falls = is_outburst and position == edge
  Incident { ..self, status: if falls { :spoken(trifle) } else { :waiting(position) } }
}

spec fn steps(trifle: Thing, older: Thing) -> Int {
  if older.subject == trifle.subject { return 2 }
  if older.subject.is_related_to(trifle.subject) { 1 } else { 0 }
}

spec fn is_pushed_to_edge(incident: Incident, trifle: Thing) -> Bool {
  push = steps(trifle, incident.thing)
  incident.status is :waiting(from) and push > 0 and from + push >= 4
}

// All that's pushed to the edge falls, if that makes three. The rest go as far as they're pushed.
pub spec fn were_pushed(before: [Incident], after: [Incident], trifle: Thing) -> Bool {
  reaching_edge = before.count(was => is_pushed_to_edge(was, trifle))
  after.size == before.size + 1 and every i, was in before {
    match was.status {
      :waiting(_) if reaching_edge >= 3 and is_pushed_to_edge(was, trifle) =>
        after[i].status == :spoken(trifle)
      :waiting(from) =>
        after[i].status is :waiting(to) and to == min(from + steps(trifle, was.thing), 4)
      :spoken(_) | :resolved(_) => after[i] == was
    }
  }
}

// Adds an incident at the back, and returns those that it pushed off, as they were before.
// allow(slow-guard): the require looks at 28 incidents at most, which the body does anyway.
pub fn Ledge.add(edit self, trifle: Thing, feeling: Feeling) -> List<Incident> {
  require not @remembers(trifle)
  claim @incidents.last() == Incident { thing: trifle, feeling, status: :waiting(0) }
  claim were_pushed(old @incidents, @incidents, trifle)

  // The result is exactly what fell, once each, and it takes several.
  claim every i, was in old @incidents { fell(was, @incidents[i]) == result.has(was) }
  claim every incident in result { (old @incidents).has(incident) }
  claim result.is_empty() or result.size >= 3
  claim every i in 0..result.size {
    every j in 0..i { result[i].thing != result[j].thing }
  }

  tipping = @incidents.filter(incident => incident.pushed_to(trifle) == edge)
  is_outburst = tipping.size >= several
  @incidents = @incidents.map(incident => incident.after_push(trifle, is_outburst))
  @incidents.push(Incident { thing: trifle, feeling })
  if is_outburst { tipping } else { [] }
}

// With gratitude come the other kindnesses that the flood brought down.
pub type Answer = fine | settled | confession | gratitude(List<Thing>)

fn Incident.is_swept_by(self, thanked: Thing) -> Bool {
  @feeling == :kindness and @status is :waiting(_) and @thing.subject.is_related_to(thanked.subject)
}

// A slight that fell is cleared. A kindness that fell is thanked, and in a flood so are the related
// ones that wait.
pub spec fn were_asked_about(
  before: [Incident],
  after: [Incident],
  thing: Thing,
  can_flood: Bool,
) -> Bool {
  is_flood = can_flood and any was in before {
    was.thing == thing and was.feeling == :kindness and was.status is :spoken(_)
  }

  after.size == before.size and every i, was in before {
    match (was.status, was.feeling) {
      (:spoken(_), :slight) if was.thing == thing => after[i].status == :resolved(:cleared)
      (:spoken(_), :kindness) if was.thing == thing => after[i].status == :resolved(:thanked)
      (:waiting(_), :kindness) if is_flood and was.thing.subject.is_related_to(thing.subject) =>
        after[i].status == :resolved(:thanked)
      else => after[i] == was
    }
  }
}

// He only opens up about what has fallen.
// allow(slow-guard): the require looks at 28 incidents at most, which the body does anyway.
pub fn Ledge.ask(edit self, thing: Thing, can_flood: Bool) -> Answer {
  require @remembers(thing)
  claim were_asked_about(old @incidents, @incidents, thing, can_flood)

  // The answer goes by how the incident stood.
  claim every was in old @incidents {
    if was.thing == thing {
      match (was.status, was.feeling) {
        (:waiting(_), _) => result == :fine
        (:resolved(_), _) => result == :settled
        (:spoken(_), :slight) => result == :confession
        (:spoken(_), :kindness) => result is :gratitude(_)
      }
    }
  }

  // The flood lists each other incident that changed once, and nothing else.
  claim if result is :gratitude(swept) {
    every i, was in old @incidents {
      swept.has(was.thing) == (was.thing != thing and @incidents[i] != was)
    }
  }

  claim if result is :gratitude(swept) {
    every i in 0..swept.size {
      @remembers(swept[i]) and every j in 0..i { swept[i] != swept[j] }
    }
  }

  // It never hurts to ask. Unlike `were_asked_about`, this would catch a bad change of scoring.
  claim @warmth() >= (old self).warmth()

  at = @incidents.find_where(incident => incident.thing == thing) else panic("it's remembered")
  match (@incidents[at].status, @incidents[at].feeling) {
    (:waiting(_), _) => :fine
    (:resolved(_), _) => :settled
    (:spoken(_), :slight) => {
      @incidents[at].status = :resolved(:cleared)
      :confession
    }
    (:spoken(_), :kindness) if not can_flood => {
      @incidents[at].status = :resolved(:thanked)
      :gratitude([])
    }
    (:spoken(_), :kindness) => {
      swept = @incidents.filter(incident => incident.is_swept_by(thing))
      @incidents = @incidents.map(incident => incident.after_thanks(thing))
      :gratitude(swept.map(incident => incident.thing))
    }
  }
}

fn Incident.after_thanks(self, thanked: Thing) -> Incident {
  if @thing != thanked and not @is_swept_by(thanked) { return self }
  Incident { ..self, status: :resolved(:thanked) }
}

// Returns what an apology would make of this incident, or none if it's already resolved.
pub fn Incident.apology_outcome(self) -> Outcome? {
  match (@status, @feeling) {
    (:resolved(_), _) => none
    (_, :kindness) => :taken_back
    (:waiting(_), :slight) => :caught
    (:spoken(_), :slight) => :cleared
  }
}

fn Incident.after_apology(self, named: [Thing]) -> Incident {
  if not named.has(@thing) { return self }
  outcome = @apology_outcome() else return self
  Incident { ..self, status: :resolved(outcome) }
}

pub spec fn was_apologized_for(before: Incident, after: Incident) -> Bool {
  match (before.status, before.feeling) {
    (:waiting(_), :slight) => after.status == :resolved(:caught)
    (:spoken(_), :slight) => after.status == :resolved(:cleared)
    (:waiting(_) | :spoken(_), :kindness) => after.status == :resolved(:taken_back)
    (:resolved(_), _) => after == before
  }
}

pub fn Ledge.apologize(edit self, named: [Thing]) {
  // An apology resolves all that it names, and touches nothing else.
  claim @incidents.size == (old @incidents).size
  claim every i, was in old @incidents {
    if named.has(was.thing) { was_apologized_for(was, @incidents[i]) } else { @incidents[i] == was }
  }

  // It never hurts to apologize for slights alone.
  claim if (old @incidents).all(was => was.feeling == :slight or not named.has(was.thing)) {
    @warmth() >= (old self).warmth()
  }

  @incidents = @incidents.map(incident => incident.after_apology(named))
}
