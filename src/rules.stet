// The rules that the claims in game.stet name. They never run. They're kept apart from the code
// that they check, with their own numbers, so that one slip can't change both. Days count from 0.
part of game

// He only acts on a plain line, or on a "yes" to what he has just said back.
spec fn Game.acts_on(self, command: Command) -> Intent? {
  match command {
    :plain(intent) => intent
    :yes => @said_back
    else => none
  }
}

// He talks in the evening, about anything but the trifle of that evening's outburst.
spec fn Game.will_discuss(self, thing: Thing) -> Bool {
  @phase == :evening and not (@outburst_trifles.has(thing) and @deal.days.get(@day)?.thing == thing)
}

// He hears two guesses at most, on the evenings from day 15, each of one subject that's still open.
spec fn Game.will_hear_guess(self, named: [Subject]) -> Bool {
  @day >= 14
    and @phase == :evening
    and not @guesses.is_right
    and @guesses.denied.size < 2
    and named is [subject]
    and not @guesses.denied.has(subject)
}

// He goes to bed if you ask about something that hasn't fallen, take back a kindness or guess
// wrong.
spec fn Game.is_misstep(self, intent: Intent) -> Bool {
  if intent is :guess(guessed) {
    return @will_hear_guess(guessed) and not guessed.has(@deal.news)
  }

  any past in @ledge.incidents {
    @will_discuss(past.thing) and match intent {
      :ask(named, _) => @ledge.remembered(named) == [past.thing] and past.status is :waiting(_)
      :sorry(named) =>
        named.has(past.thing) and past.feeling == :kindness and past.status is not :resolved(_)
      :guess(_) => false
    }
  }
}

// The line reaches something that's unresolved, or is a guess that would count. His feelings, what
// fell and the news don't come into it.
spec fn Game.is_worth_checking(self, heard: Intent) -> Bool {
  if heard is :guess(guessed) { return @will_hear_guess(guessed) }
  any past in @ledge.incidents {
    @will_discuss(past.thing) and past.status is not :resolved(_) and match heard {
      :ask(named, _) => @ledge.remembered(named) == [past.thing]
      :sorry(named) => named.has(past.thing)
      :guess(_) => false
    }
  }
}

// It's the same kind of line, with the names that have happened, in the diary's order.
spec fn Game.repeats(self, said: Intent, heard: Intent) -> Bool {
  match (said, heard) {
    (:ask(listed, _), :ask(named, _)) | (:sorry(listed), :sorry(named)) =>
      listed == @ledge.incidents.filter(past => named.has(past.thing)).map(past => past.thing)
    (:guess(listed), :guess(named)) => listed == named
    else => false
  }
}

// This is all that a command does to the ledge.
spec fn Game.leaves_ledge_as(self, after: [Incident], command: Command) -> Bool {
  before = @ledge.incidents
  match @acts_on(command) {
    none if command is :choose(number) and @phase == :morning and number is 1..=2 => {
      today = @today()
      feeling = @deal.feeling_about(today.thing, today.menu[number - 1])
      were_pushed(before, after, today.thing)
        and after.last() == Incident { thing: today.thing, feeling }
    }
    some(:ask(named, _)) if @ledge.remembered(named) is [thing] and @will_discuss(thing) =>
      were_asked_about(before, after, thing, can_flood: @day < 14 or @guesses.is_right)
    some(:sorry(named)) => after.size == before.size and every i, was in before {
      if named.has(was.thing) and @will_discuss(was.thing) {
        was_apologized_for(was, after[i])
      } else {
        after[i] == was
      }
    }
    else => after == before
  }
}

spec fn Game.turns_down_check(self, command: Command) -> Bool {
  command == :no or (command == :blank and @said_back is not none)
}

// Looking back is free. So are a guess that he won't hear, and an answer that confirms nothing.
spec fn Game.is_free(self, command: Command) -> Bool {
  command is :diary(_, _) | :think | :wishes | :help | :unknown
    or (@acts_on(command) is some(:guess(named)) and not @will_hear_guess(named))
    or @turns_down_check(command)
    or (command == :yes and @said_back is none)
}

spec fn Game.goes_to_sleep(self, command: Command) -> Bool {
  command is :blank | :sleep and not @turns_down_check(command) and @phase is :evening | :night
}

spec fn Game.day_after(self, command: Command) -> Int {
  if @goes_to_sleep(command) and @day < 27 { @day + 1 } else { @day }
}

spec fn Game.phase_after(self, command: Command) -> Phase {
  match command {
    :quit => :over
    :choose(1..=2) if @phase == :morning => :evening
    _ if @goes_to_sleep(command) => if @day < 27 { :morning } else { :over }
    _ if @acts_on(command) is some(intent) and @is_misstep(intent) => :night
    else => @phase
  }
}
