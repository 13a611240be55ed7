// The month, as a value that takes one command at a time and returns what to print.
import ./command { Command }
import ./deal { Day, Deal, day_count }
import ./ledge { Ledge, fell }
import ./page { Paragraph }
import ./scenes/catalog { scene_of }
import ./speech

pub type Phase = morning | evening | over

pub type Game {
  deal: Deal,
  ledge: Ledge,
  day: Int = 0,
  outburst_count: Int = 0,
  pub readonly phase: Phase = :morning,
}

const introduction = """
  It's February, and the lease is up in {day_count} days. Your roommate, Martin, says that
  everything is fine. In fact he has firm private wishes about his belongings, money, his ambitions,
  company and chores, and he remembers all that you do. When it finally comes out, listen for what
  it's really about, and ask him about that.
  """

const commands = Paragraph.rows([
  "1 or 2           make the day's choice",
  "sleep            end the day (an empty line will do)",
  "help, quit",
])

pub fn Game.new(seed: Int) -> Game { Game { deal: Deal.new(seed), ledge: Ledge.new() } }

pub fn Game.opening(self) -> List<Paragraph> {
  said: List<Paragraph> = [:prose("IT ISN'T ABOUT THE SPOON"), :prose(introduction), commands]
  said + @scene()
}

pub fn Game.respond(edit self, command: Command) -> List<Paragraph> {
  // Whatever you typed, the reply has a hint of every incident that fell.
  claim every i, was in old @ledge.incidents {
    if fell(was, @ledge.incidents[i]) { result.has(speech.hint(was, @today().thing)) }
  }

  match command {
    :choose(number) => @choose(number)
    :blank | :sleep => @sleep()
    :help => [commands, @prompt()]
    :unknown => [:prose("That isn't something you can do here. You can type:"), commands, @prompt()]
    :quit => {
      @phase = :over
      [:prose("You slip out for some air. \"That's fine!\" Martin calls after you.")]
    }
  }
}

fn Game.today(self) -> Day { @deal.days[@day] }

fn Game.scene(self) -> List<Paragraph> {
  thing = @today().thing
  [
    :prose("--- Day {@day + 1} of {day_count}: the {thing.name} ---"),
    :prose(scene_of(thing).setup),
    @prompt(),
  ]
}

// Says what the game is waiting for.
fn Game.prompt(self) -> Paragraph {
  if @phase != :morning { return :prose("[Evening. Press Enter to sleep.]") }

  scene = scene_of(@today().thing)
  [first, second] = @today().menu
  :rows(["1  {scene.choice(first).deed}", "2  {scene.choice(second).deed}"])
}

fn Game.choose(edit self, number: Int) -> List<Paragraph> {
  if @phase != :morning { return [:prose("What's done is done."), @prompt()] }
  if number is not 1..=2 { return [:prose("Type 1 or 2."), @prompt()] }

  trifle = @today().thing
  fallen = @ledge.add(trifle, @deal.feeling_about(trifle, @today().menu[number - 1]))
  @phase = :evening
  if fallen.is_empty() {
    return [speech.denial(@ledge, @day - @outburst_count), @prompt()]
  }

  var said = speech.outburst(trifle, fallen, @outburst_count)
  @outburst_count += 1
  said.push(@prompt())
  said
}

fn Game.sleep(edit self) -> List<Paragraph> {
  if @phase != :evening { return [:prose("Make the day's choice first."), @prompt()] }
  if @day + 1 == day_count {
    @phase = :over
    return [:prose("The lease is up.")]
  }

  @day += 1
  @phase = :morning
  @scene()
}
