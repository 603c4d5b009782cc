// The command line. README.md describes the commands and their exit codes.
import cli
import io
import ./address { Names }
import ./rules

// Lists the addresses that a web server's rules expose.
data Options { command: Command }

type Command =
  | resolve(rules: cli.File, address: Text)  // show what one address leads to

Options is cli.Cli { command as "COMMAND" }

// The command can't be carried out as it was given.
type Refusal { message: Text }

fn read_rules(file: cli.File) -> rules.Rules {
  text = io.read_text(file.path()) catch e { fail Refusal { message: e.unquoted() } }
  rules.parse(text) catch e {
    fail Refusal { message: "{file.text()}:{e.line}: {e.message}" }
  }
}

fn resolve(file: cli.File, text: Str) -> u8 {
  wanted = address.parse(text) else fail Refusal { message: "{text} isn't a path such as /a/b" }
  by_prefix = Map.of(read_rules(file).mappings, mapping => (mapping.prefix, mapping))
  size = address.longest_prefix(by_prefix, wanted.names) else return 1
  Console.print(by_prefix[wanted.names[..size]].rule.text())
  0
}

fn main() -> u8 {
  options = cli.read<Options>("survey") catch e { return cli.report(e) }
  match options.command {
    :resolve(file, text) => resolve(file, text)
  } catch e {
    io.print_error("survey: {e.message}")
    2
  }
}
