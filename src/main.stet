import cli
import cores
import io
import system
import tasks
import terminal
import ./checker { JobQueue, Jobs }
import ./comparison { Comparison }
import ./folders { Folders }
import ./hashing { Hashing }
import ./journal
import ./noticeboard { Notice, Noticeboard }
import ./printing { printable }
import ./reading
import ./recorder
import ./screen
import ./watcher

// A comparison or a hash only ever gets further by reading the files. Those calls' claims say how.
claim never uses Comparison.extended except [reading.compare]
claim never uses Hashing.add except [reading.compare, reading.hash]

// No card or backup is ever changed. A flush only saves what has been written already. The rest
// replaces nothing, and package.stet confines it to the records folder.
claim never uses files except [
  files.read,
  io.File.sync,
  io.Folder.sync,
  io.sync_parent,
  io.make_folders,
  io.save_new,
]

claim never uses io.make_folders except [recorder.prepare]
claim never uses io.save_new except [recorder.Recorder.write]
claim never uses programs

const program = "safe-to-wipe"

// Shows which camera cards have two verified copies of every clip, and so can be wiped.
data Options {
  cards: cli.File,  // the folder in which each card is a folder
  backups: Backups,  // a backup root: name at least two
  records: cli.File?,  // where to record each cleared card, so that its copies stay guarded
  settle: Settle = 2s,  // how long a file must be left alone before it's compared
  once: Bool,  // check what's there, print the board, and exit with 0 only if every card is safe
  // with --once, check just the named cards, and exit with 0 only if they're safe
  only: List<Text>,
} where once or only.is_empty(), "--only needs --once"

Options is cli.Cli {
  cards as "--cards FOLDER"
  backups as "--backup FOLDER"
  records as "--records FOLDER"
  settle as "--settle DURATION"
  only as "--only NAME"
}

type Backups = List<cli.File> where it.size >= 2, "has to be given at least twice"
type Settle = Duration where it > 0s, "has to be more than 0s"

// `cli.read` keeps only the last of these, so the other folder would never be checked. Its
// `reject_repeats` would refuse a second --settle too. A value that starts with a dash has to be
// joined to its option, so none is counted here.
fn repeated_folder_option() -> Text? {
  given = Env.args().map(argument => copy argument.cut('=').0)
  ["--cards", "--records"].first_where(option => given.count(name => name == option) > 1)
}

// Each part has a thread, so that reading a long clip doesn't delay noticing a change, and a drive
// that hangs doesn't freeze the board. For the same reason, the program ends without waiting for
// the other threads. A record that's being saved then is whole or absent.
fn watch<E: Copy>(folders: Folders, settle: Duration, show: concurrent fn() fails E) {
  cores.each(3, thread => match thread {
    0 => show()
    1 => checker.run(folders)
    else => watcher.watch(folders, settle)
  })
}

fn check_once(folders: Folders, settle: Duration) {
  // On an exit code of 0, a script wipes the cards that it named, or else every card. So that's for
  // a printed board on which they're all safe.
  claim before tasks.Exit.quit(code) {
    any watcher.check_once(_, _) returned board {
      spec is_all_safe = if folders.only.is_empty() {
        board.cards.size > 0 and every card in board.cards { card.verdict is :safe }
      } else {
        every name in folders.only {
          any card in board.cards { card.name == printable(name) and card.verdict is :safe }
        }
      }

      spec is_all_kept = every line in board.records { line.status is :kept }
      (code == if not is_all_kept { 3 } else if is_all_safe { 0 } else { 1 })
        and any io.write_stdout(printed) returned _ { printed == board.text().bytes }
    }
  }

  cores.each(2, thread => {
    if thread == 1 { return checker.run(folders) }
    board = watcher.check_once(folders, settle)
    io.write_stdout(board.text())
    if board.records.any(line => line.status is not :kept) { tasks.quit(3) }
    is_all_safe = if folders.only.is_empty() {
      not board.cards.is_empty() and board.cards.all(card => card.verdict is :safe)
    } else {
      folders.only.all(name => board.calls_safe(name))
    }

    tasks.quit(if is_all_safe { 0 } else { 1 })
  })

  // Returning to main would exit with 0, whatever the board said.
  panic("the first thread ends by quitting")
}

fn run(options: Options, folders: Folders) {
  // A records folder that vanishes isn't made again.
  claim never uses io.make_folders

  if options.once {
    check_once(folders, options.settle)
  } else if Terminal.is_terminal(:output) and Terminal.is_terminal(:input) {
    (_, received) = terminal.full_screen(2s, display => {
      watch(folders, options.settle, () => {
        screen.show(display)
        if not tasks.is_canceled() { tasks.quit(0) }
      })
    })

    if received is some(signal) { Signals.exit_with_signal(signal) }
  } else {
    watch(folders, options.settle, journal.print_changes)
  }
}

fn main() -> u8 {
  options = cli.read<Options>(program) catch e { return cli.report(e) }
  if repeated_folder_option() is some(option) {
    return cli.report(cli.invalid(program, "{system.unquoted_line(option)} can only be given once"))
  }

  folders = Folders {
    cards: options.cards.path(),
    roots: options.backups.map(root => root.path()),
    records: options.records?.path(),
    only: Set.of(options.only),
  }

  overlap = folders.overlap() catch e { return io.report(2, "safe-to-wipe: {e}") }
  if overlap is some(problem) {
    return io.report(2, "safe-to-wipe: {system.unquoted_line(problem)}")
  }

  if folders.records is some(records) {
    recorder.prepare(folders, records) catch e {
      return io.report(2, "safe-to-wipe: {system.unquoted_line(e.problem)}")
    }
  }

  with Jobs = JobQueue(), Noticeboard = Notice() {
    run(options, folders) catch e { return io.report(2, "safe-to-wipe: {e}") }
  }

  0
}
