import cli
import io
import ./game { Game }
import ./page { Paragraph }

// Share an apartment with Martin, and work out what his outbursts are really about.
data Options {
  seed: Int?,  // play the month with this number, and not a random one
}

Options is cli.Cli

fn show(paragraphs: [Paragraph]) {
  for line in page.lines(paragraphs) { Console.print(line) }
}

fn play(seed: Int) {
  claim never panics

  var game = Game.new(seed), input = io.stdin()
  show(game.opening())
  while game.phase != :over {
    line = input.read_line()
    said = if line is some(bytes) {
      game.respond_to_line(bytes.utf8_lossy())
    } else {
      game.respond(:quit)
    }

    Console.print("")
    show(said)
  }

  Console.print("To live this month again, use --seed {seed}")
}

fn main() -> u8 {
  options = cli.read<Options>("spoon") catch e { return cli.report(e) }
  play(options.seed else Random.below(1_000_000)) catch e { return io.report(1, "spoon: {e}") }
  0
}
