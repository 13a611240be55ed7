// The hidden ledge: all that the roommate remembers, and the only code that can change it.
import ./things { Thing }

pub const edge = 4

// It takes this many incidents to fall. Fewer just hang on the edge.
const several = 2

pub type Position = Int where 0 <= it <= edge
pub type Feeling = slight | kindness

// A spoken incident holds the trifle that its outburst was supposedly about.
pub type Status = waiting(Position) | spoken(Thing)

pub data Incident { thing: Thing, feeling: Feeling, status: Status = :waiting(0) }

// The incidents are in the order that they happened.
pub type Ledge { pub readonly incidents: List<Incident> = [] }
  // No incident is counted twice.
  claim every i in 0..@incidents.size {
    every j in 0..i { @incidents[i].thing != @incidents[j].thing }
  }
  // None is forgotten or rewritten, or falls twice.
  claim every method { only_moves_on(old @incidents, @incidents) }

spec fn only_moves_on(before: [Incident], after: [Incident]) -> Bool {
  before.size <= after.size and every i in 0..before.size {
    after[i].thing == before[i].thing
      and after[i].feeling == before[i].feeling
      and can_become(before[i].status, after[i].status)
  }
}

spec fn can_become(before: Status, after: Status) -> Bool {
  match before {
    :waiting(from) => if after is :waiting(to) { from <= to } else { true }
    :spoken(_) => after == before
  }
}

pub spec fn fell(before: Incident, after: Incident) -> Bool {
  before.status is :waiting(_) and after.status is :spoken(_)
}

pub fn Ledge.new() -> Ledge { Ledge {} }

pub fn Ledge.remembers(self, thing: Thing) -> Bool {
  @incidents.any(incident => incident.thing == thing)
}

// Returns where a new trifle pushes this incident, or none if it doesn't touch it.
fn Incident.pushed_to(self, trifle: Thing) -> Position? {
  :waiting(position) = @status else return none
  if not @thing.subject.is_related_to(trifle.subject) { return none }
  push = if @thing.subject == trifle.subject { 2 } else { 1 }
  min(position + push, edge)
}

fn Incident.after_push(self, trifle: Thing, is_outburst: Bool) -> Incident {
  position = @pushed_to(trifle) else return self
  falls = is_outburst and position == edge
  Incident { ..self, status: if falls { :spoken(trifle) } else { :waiting(position) } }
}

// Adds an incident at the back, and returns those that it pushed off, as they were before.
pub fn Ledge.add(edit self, trifle: Thing, feeling: Feeling) -> List<Incident> {
  require not @remembers(trifle)
  claim @incidents.size == (old @incidents).size + 1
  claim @incidents.last() == Incident { thing: trifle, feeling, status: :waiting(0) }

  // The result is exactly what fell, and nothing falls alone.
  claim every i, was in old @incidents { fell(was, @incidents[i]) == result.has(was) }
  claim every incident in result { (old @incidents).has(incident) }
  claim result.size != 1
  claim every i, was in old @incidents {
    if not was.thing.subject.is_related_to(trifle.subject) { @incidents[i] == was }
  }

  tipping = @incidents.filter(incident => incident.pushed_to(trifle) == edge)
  is_outburst = tipping.size >= several
  @incidents = @incidents.map(incident => incident.after_push(trifle, is_outburst))
  @incidents.push(Incident { thing: trifle, feeling })
  if is_outburst { tipping } else { [] }
}
