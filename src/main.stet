import cli
import io
import system
import tasks
import terminal
import ./checker { JobQueue, Jobs }
import ./folders { Folders }
import ./journal
import ./noticeboard { Notice, Noticeboard }
import ./screen
import ./watcher

const program = "safe-to-wipe"

// Shows which camera cards have two verified copies of every clip, and so can be wiped.
data Options {
  cards: cli.File,  // the folder in which each card is a folder
  backups: Backups,  // a backup root: name at least two
  settle: Settle = 2s,  // how long a file must be left alone before it's compared
  once: Bool,  // check what's there, print the board, and exit with 0 only if every card is safe
}

Options is cli.Cli {
  cards as "--cards FOLDER"
  backups as "--backup FOLDER"
  settle as "--settle DURATION"
}

type Backups = List<cli.File> where it.size >= 2, "has to be given at least twice"
type Settle = Duration where it > 0s, "has to be more than 0s"

fn check_once(folders: Folders, settle: Duration) -> u8 {
  board = watcher.check_once(folders, settle)
  Console.print(board.text().trim_end())
  if not board.cards.is_empty() and board.cards.all(card => card.verdict is :safe) { 0 } else { 1 }
}

fn keep_watching(folders: Folders, settle: Duration) {
  with Noticeboard = Notice() {
    if not Terminal.is_terminal(:output) or not Terminal.is_terminal(:input) {
      return tasks.cancel_when(journal.print_changes, () => watcher.watch(folders, settle))
    }

    (_, received) = terminal.full_screen(2s, display => {
      tasks.cancel_when(() => screen.show(display), () => watcher.watch(folders, settle))
    })

    if received is some(signal) { Signals.exit_with_signal(signal) }
  }
}

fn run(options: Options, folders: Folders) -> u8 {
  if options.once { return check_once(folders, options.settle) }
  keep_watching(folders, options.settle)
  0
}

fn main() -> u8 {
  options = cli.read<Options>(program) catch e { return cli.report(e) }
  folders = Folders { cards: options.cards.path(), roots: options.backups.map(root => root.path()) }
  overlap = folders.overlap() catch e { return io.report(2, "safe-to-wipe: {e}") }
  if overlap is some(problem) {
    return io.report(2, "safe-to-wipe: {system.unquoted_line(problem)}")
  }

  with Jobs = JobQueue() {
    tasks.cancel_when(() => run(options, folders), () => checker.run(folders))
  }
}
