expect parse(" 2 ") == :choose(2)
expect parse(" \t") == :blank
expect parse("Go to bed.") == :sleep
expect parse("HELP!") == :help
expect parse("quit") == :quit
expect parse("quit sulking") == :unknown
expect parse("99999999999999999999999") == :unknown

expect parse("ask fern") == :ask([:fern])
expect parse("Martin, can we talk about the FERN?") == :ask([:fern])
expect parse("ask if he's sorry about the lamp") == :ask([:lamp])

test "an apology names whole words, once each" {
  expect parse("I'm sorry about the lamp, the fern and the lamp.") == :sorry([:lamp, :fern])
  expect parse("sorry for not watering the fern") == :sorry([:fern])
  expect parse("sorry for the whole business") == :sorry([])
  expect parse("I apologize for everything") == :sorry([])
}

test "an apology doesn't name what it sets aside" {
  rest = each("not the lamp", "not lamp", "but the lamp was you", "except the lamp", "ask lamp")
  expect parse("sorry for the fern, {rest}") == :sorry([:fern])
  expect parse("I'm not sorry about the fern") == :sorry([])
}
