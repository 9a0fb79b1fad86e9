// The Chain Letter Returns. This file joins the game to the terminal.
import cli
import io
import ./game { Game }

// Write a chain letter for an invented town, and meet its descendants.
data Options {
  seed: Int?,  // the same seed gives the same town and the same luck
}

Options is cli.Cli { seed as "--seed N" }

fn print(lines: [Text]) {
  for line in lines { Console.print(line) }
  if not lines.is_empty() { Console.print("") }
}

fn main() -> u8 {
  options = cli.read<Options>("chain-letter") catch e { return cli.report(e) }
  var game = Game.new(options.seed else Random.below(1_000_000)), input = io.stdin()
  print(game.welcome())
  while not game.is_over {
    next = input.read_line() catch e { return io.report(1, "chain-letter: {e}") }
    line = next else break
    print(game.respond(line.utf8_lossy()))
  }

  0
}
