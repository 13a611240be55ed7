import ./game { Game, free_answer }
import ./things { Subject }

test "the help mentions his check" {
  expect free_answer(Game.new(6), "help").contains("yes or no        answer Martin, who checks")
}

test "the help mentions guessing and the diary's subjects" {
  help = free_answer(Game.new(6), "help")
  expect help.contains("guess money ") and help.contains("diary money ")
  expect Subject.all.all(subject => help.contains(subject.name))
}

test "the help lists \"wishes\"" {
  expect free_answer(Game.new(6), "help").contains("\nwishes ")
}
