import cli

// Makes printable logic puzzles about a solo that melts an ice trumpet.
data Options {}

Options is cli.Cli

fn main() -> u8 {
  _ = cli.read<Options>("trumpet") catch e { return cli.report(e) }
  0
}
