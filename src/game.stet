// The month, as a value that takes one command at a time and returns what to print.
import ./calendar { Phase, day_count, day_number, days_before_news, is_after_news }
import ./command { Command, Intent }
import ./deal { Day, Deal }
import ./diary
import ./ending
import ./guesses { Guesses }
import ./help
import ./ledge {
  Incident, Ledge, fell, only_moves_on, was_apologized_for, were_asked_about, were_pushed,
}
import ./news
import ./page { Paragraph }
import ./scenes/catalog { scene_of }
import ./speech
import ./talk
import ./things { Subject, Thing }
import ./wishes

part rules

pub type Game {
  deal: Deal,
  ledge: Ledge,
  guesses: Guesses = Guesses.new(),
  day: Int = 0,  // counts from 0
  outburst_trifles: List<Thing> = [],
  said_back: Intent? = none,  // what he has just asked you to confirm
  pub readonly phase: Phase = :morning,
}
  claim @deal.is_full_month() and 0 <= @day < @deal.days.size
  // Each day so far has left exactly one incident, and today leaves one once its choice is made.
  claim match @phase {
    :morning => @ledge.incidents.size == @day
    :evening | :night => @ledge.incidents.size == @day + 1
    :over => @day <= @ledge.incidents.size <= @day + 1
  }
  claim every i, incident in @ledge.incidents { @deal.days.get(i)?.thing == incident.thing }
  claim every trifle in @outburst_trifles { @ledge.remembers(trifle) }
  claim @outburst_trifles.size <= @ledge.incidents.size
  claim @said_back is none or @phase == :evening
  claim if @said_back is some(:guess(named)) { @will_hear_guess(named) }
  claim not @guesses.denied.has(@deal.news)
  claim @day >= 14 or @guesses == Guesses.new()
  // Guessing never costs warmth, and once it has earned any, that's final.
  claim every method {
    @guesses.warmth() >= 0 and ((old @guesses).warmth() == 0 or @guesses == old @guesses)
  }
  // The deal lasts all month, and the ledge is never swapped for one that has forgotten something.
  claim every method {
    @deal == old @deal and only_moves_on(old @ledge.incidents, @ledge.incidents)
  }

const yes_or_no = Paragraph.prose("[yes or no]")

pub fn Game.new(seed: Int) -> Game { Game { deal: Deal.new(seed), ledge: Ledge.new() } }

pub fn Game.opening(self) -> List<Paragraph> { help.opening + @scene() }

pub fn Game.respond_to_line(edit self, line: Str) -> List<Paragraph> {
  // A line with a question mark never ends the day or the game.
  claim if line.has('?') {
    @day == old @day and (@phase == :over) == (old @phase == :over)
  }

  @respond(command.parse(line))
}

pub fn Game.respond(edit self, command: Command) -> List<Paragraph> {
  spec meant = (old self).acts_on(command)
  spec before = old @ledge.incidents

  // The ledge changes just as the rules say. That it never hurts to ask follows from them, and is
  // claimed too, so that a change to those rules or to the scoring can't break it unnoticed.
  claim (old self).leaves_ledge_as(@ledge.incidents, command)
  claim if meant is some(:ask(_, _)) { @ledge.warmth() >= (old @ledge).warmth() }

  // An outburst has a hint of every incident that fell, and nothing else puts a trifle off limits.
  claim every i, was in before {
    if fell(was, @ledge.incidents[i]) { result.has(speech.hint(was, @today().thing)) }
  }

  claim if (any i, was in before { fell(was, @ledge.incidents[i]) }) {
    @outburst_trifles == old @outburst_trifles + [@today().thing]
  } else {
    @outburst_trifles == old @outburst_trifles
  }

  // His check depends only on your line and on what you can see. It lasts for one line, and what
  // awaits your "yes" is what he has just said back.
  claim if command is :loose(heard) {
    (@said_back is not none) == (old self).is_worth_checking(heard)
      and if @said_back is some(said) { @repeats(said, heard) }
  }

  claim if @said_back is some(intent) {
    command is :loose(_) and result == [talk.say_back(intent), yes_or_no]
  }

  // A loose line costs nothing by itself. The other claims only cover that if `acts_on` is right.
  claim if command is :loose(_) { @ledge == old @ledge and @phase == old @phase }

  // A guess that he hears is right or denied, and nothing else uses one up.
  claim match meant {
    some(:guess(named)) if (old self).will_hear_guess(named) => if named.has(@deal.news) {
      @guesses.is_right and @guesses.denied == old @guesses.denied and result.has(news.told(@deal))
    } else {
      not @guesses.is_right and @guesses.denied == old @guesses.denied + named
    }
    else => @guesses == old @guesses
  }

  // A free line only drops his check. The other claims say so of each field that Game has today,
  // but this one will also cover any that's added.
  claim if (old self).is_free(command) { self == Game { ..old self, said_back: none } }

  // You can look up his wishes at any time of day.
  claim if command == :wishes {
    result == [wishes.listing(@ledge, @deal, @guesses), @prompt()]
  }

  // Only a misstep ends the evening early, and only sleep ends the day.
  claim @phase == (old self).phase_after(command) and @day == (old self).day_after(command)

  claim never panics

  said_back = @said_back.take()
  match command {
    :choose(number) => @choose(number)
    :plain(intent) | :loose(intent) if @refusal(intent) is some(why) => [:prose(why), @prompt()]
    :loose(intent) if @could_change_anything(intent) => @start_check(intent)
    :plain(intent) | :loose(intent) => @hear(intent)
    :yes if said_back is some(intent) => @hear(intent)
    :no | :blank if said_back is not none => [talk.check_dropped, @prompt()]
    :yes | :no => [talk.nothing_to_confirm, @prompt()]
    :diary(named, subjects) =>
      diary.look_up(named, subjects, @ledge, @deal, @has_news_come()) + [@prompt()]
    :think => diary.loose_ends(@ledge) + [@prompt()]
    :wishes => [wishes.listing(@ledge, @deal, @guesses), @prompt()]
    :blank | :sleep => @sleep()
    :help => [help.commands, @prompt()]
    :unknown => help.for_unknown_line + [@prompt()]
    :quit => {
      @phase = :over
      [:prose("You slip out for some air. \"That's fine!\" Martin calls after you.")]
    }
  }
}

fn Game.today(self) -> Day { @deal.days[@day] }

fn Game.has_news_come(self) -> Bool { is_after_news(@day) }

fn Game.has_guess_left(self) -> Bool { @has_news_come() and @guesses.has_one_left() }

fn Game.scene(self) -> List<Paragraph> {
  thing = @today().thing
  var said: List<Paragraph> = [
    :prose("--- Day {day_number(@day)} of {day_count}: the {thing.name} ---"),
  ]
  if @day == days_before_news { said.extend(news.notice) }
  said + [:prose(scene_of(thing).setup), @prompt()]
}

// Says what the game is waiting for.
fn Game.prompt(self) -> Paragraph {
  match @phase {
    :morning => {
      scene = scene_of(@today().thing)
      [first, second] = @today().menu
      :rows(["1  {scene.choice(first).deed}", "2  {scene.choice(second).deed}"])
    }
    :evening if @said_back is not none => yes_or_no
    :evening if @has_guess_left() =>
      :prose("[ask NAME, sorry NAME, guess SUBJECT, or Enter to sleep]")
    :evening => :prose("[ask NAME, sorry NAME, or Enter to sleep]")
    :night | :over => :prose("[Martin has gone to bed early. Press Enter to sleep.]")
  }
}

fn Game.choose(edit self, number: Int) -> List<Paragraph> {
  if @phase != :morning { return [:prose("What's done is done."), @prompt()] }
  if number is not 1..=2 { return [:prose("Type 1 or 2."), @prompt()] }

  trifle = @today().thing
  fallen = @ledge.add(trifle, @deal.feeling_about(trifle, @today().menu[number - 1]))
  @phase = :evening
  if fallen.is_empty() {
    return [speech.denial(@ledge, @day - @outburst_trifles.size), @prompt()]
  }

  var said = speech.outburst(trifle, fallen, @outburst_trifles.size)
  @outburst_trifles.push(trifle)
  said.push(@prompt())
  said
}

// The thing that set off this evening's outburst, if there was one.
fn Game.tonights_trifle(self) -> Thing? {
  thing = @today().thing
  if @outburst_trifles.has(thing) { thing } else { none }
}

fn Game.refusal(self, intent: Intent) -> Text? {
  claim (result is none)
    == if intent is :guess(named) { @will_hear_guess(named) } else { @phase == :evening }

  talk.refusal(intent, @phase, @guesses, @has_news_come())
}

// This goes only by what the player can see, so that a check gives nothing away.
fn Game.could_change_anything(self, intent: Intent) -> Bool {
  match intent {
    :ask(named, _) => @ledge.remembered(named) is [thing] and @is_open(thing)
    :sorry(named) => named.any(thing => @is_open(thing))
    :guess(_) => @refusal(intent) is none
  }
}

fn Game.is_open(self, thing: Thing) -> Bool {
  thing != @tonights_trifle()
    and @ledge.incidents.any(past => past.thing == thing and past.status is not :resolved(_))
}

fn Game.in_diary_order(self, named: [Thing]) -> List<Thing> {
  @ledge.incidents.map(past => past.thing).filter(thing => named.has(thing))
}

fn Game.start_check(edit self, heard: Intent) -> List<Paragraph> {
  require @phase == :evening
  proved require @could_change_anything(heard)

  intent: Intent = match heard {
    :ask(named, _) => :ask(@in_diary_order(named), [])
    :sorry(named) => :sorry(@in_diary_order(named))
    :guess(_) => heard
  }

  @said_back = intent
  [talk.say_back(intent), @prompt()]
}

fn Game.hear(edit self, intent: Intent) -> List<Paragraph> {
  require @phase == :evening and @said_back is none
  proved require if intent is :guess(named) { @will_hear_guess(named) }
  claim if not (old self).could_change_anything(intent) { self == old self }

  evening = talk.Evening {
    trifle: @tonights_trifle(),
    can_flood: not @has_news_come() or @guesses.is_right,
    has_guess_left: @has_guess_left(),
  }

  reply = talk.answer(edit @ledge, edit @guesses, @deal, intent, evening)
  if reply.is_misstep { @phase = :night }
  reply.said + [@prompt()]
}

fn Game.sleep(edit self) -> List<Paragraph> {
  require @said_back is none

  if @phase == :over { return [] }
  if @phase == :morning { return [:prose("Make the day's choice first."), @prompt()] }
  if @day + 1 == day_count {
    @phase = :over
    return ending.narrate(@ledge, @deal, @guesses)
  }

  @day += 1
  @phase = :morning
  @scene()
}
