expect parse(" 2 ") == :choose(2)
expect parse(" \t") == :blank
expect parse("Go to bed.") == :sleep
expect parse("HELP!") == :help
expect parse("quit") == :quit
expect parse("quit sulking") == :unknown
expect parse("99999999999999999999999") == :unknown
