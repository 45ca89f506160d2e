// which-stage FOLDER [MESSAGE...]
//
// Reads the network in FOLDER, and replies to each message, or to each line of standard input.
import cli
import io
import printf
import system
import ./desk { Desk }
import ./network { Network }
import ./network_files

// Works out which stages a matatu passenger means, and prints a ride or a question.
data Options {
  folder: cli.File,           // has stages.csv, routes.csv, nicknames.csv and perhaps walks.csv
  messages: List<Text> = [],  // a trip, or the answer to a question (default: lines of input)
}

Options is cli.Cli { folder as "FOLDER", messages as "MESSAGE" }

fn read_network(folder: Path) -> Network {
  network_files.parse(
    stages_csv: io.read_text("{folder}/stages.csv"),
    routes_csv: io.read_text("{folder}/routes.csv"),
    nicknames_csv: io.read_text("{folder}/nicknames.csv"),
    walks_csv: read_if_present("{folder}/walks.csv"),
  )
}

fn read_if_present(path: Path) -> Text? {
  io.read_text(path) catch io.Error { reason: :missing, .. } { return none }
}

fn each_message(options: Options, handle: fn(Str)) {
  if options.messages.is_empty() {
    io.each_stdin_line(line => handle(line.utf8_lossy()))
  } else {
    for message in options.messages { handle(message) }
  }
}

// Returns the exit code.
fn run(options: Options) -> u8 {
  var desk = Desk(read_network(options.folder.path())), has_refused = false
  each_message(options, message => {
    if message.is_blank() { return }
    reply = desk.reply(message)
    if reply.is_refusal { has_refused = true }
    for line in reply.lines { Console.print(printf.replace_control_chars(line)) }
  })

  if has_refused { 1 } else { 0 }
}

fn main() -> u8 {
  options = cli.read<Options>("which-stage") catch e { return cli.report(e) }
  run(options) catch e {
    message = match e {
      network_files.BadFile(bad) => "{bad.file}: {bad.reason}"
      io.Error(error) => "{error}"
    }

    io.report(2, "which-stage: {system.unquoted_line(message)}")
  }
}
