// The command line. Everything is read and checked before anything is saved.
import cli
import error
import io
import system
import zone
import ./card_file
import ./folder
import ./inbox { Inbox }
import ./planner
import ./playout
import ./report
import ./schedule { Schedule }
import ./sheet
import ./start { Start }
import ./withdrawals

// Fills a children's channel's short breaks with viewers' birthday greetings.
type Command =
  | init(desk: cli.File)          // start a new desk in a folder
  | run(desk: cli.File, Inputs)   // take in new files, and write the scripts
  | status(desk: cli.File, View)  // list every card, and where it stands

data Inputs {
  cards: cli.File?,     // a CSV file of new cards
  breaks: cli.File?,    // a CSV file of upcoming breaks
  aired: cli.File?,     // a CSV log of what aired
  now: Start?,          // the channel's time, as in "2027-01-07 06:00", if not this machine's
  issue_until: Start?,  // from now on, keep breaks that start after this time as drafts
}

data View {
  now: Start?,  // the channel's time, if not this machine's
}

Command is cli.Cli
Inputs is cli.Cli { now as "--now TIME", issue_until as "--issue-until TIME" }
View is cli.Cli { now as "--now TIME" }

const cards_need_fixing: u8 = 1
const run_failed: u8 = 2

// There's one way to do each of these, so the claims on that way hold for the whole program.
claim never uses Inbox.add except [card_file.take_in]
claim never uses Inbox.mark_withdrawn except [withdrawals.rule_out, withdrawals.Withdrawals.spread]
claim never uses Schedule.record_log except [playout.take_log]
claim never uses io.save except [folder.write_desk, folder.write_page]
claim never uses folder.write_page except [folder.save]
claim never uses io.remove except [folder.remove_page, folder.mark_reported]
claim never uses folder.remove_page except [folder.save]

fn main() -> u8 {
  command = cli.read<Command>("greetings", reject_repeats: true) catch e { return cli.report(e) }
  execute(command) catch e {
    io.report(run_failed, "greetings: {system.unquoted_line("{e}")}")
  }
}

fn execute(command: Command) -> u8 {
  match command {
    :init(desk) => folder.create(desk.path())
    :run(desk, inputs) => return run(desk.path(), inputs)
    :status(desk, view) => {
      Console.print(report.status(folder.load(desk.path()), view.now else local_time()))
    }
  }

  0
}

fn run(path: Path, inputs: Inputs) -> u8 {
  _lock = folder.lock(path)
  var desk = folder.load(path)
  now = inputs.now else local_time()

  late_breaks = take_file(inputs.breaks, text => playout.take_breaks(edit desk.schedule, text, now))
  dropped = take_file(inputs.aired, text => playout.take_log(edit desk.schedule, text, now))
  notices = take_file(inputs.cards, text => card_file.take_in(edit desk.inbox, text, now.date))
  started_drafts = desk.schedule.started_drafts(now)
  if inputs.issue_until is some(until) { desk.schedule.set_issue_until(until) }
  planner.fill_breaks(edit desk, now)
  pages = folder.save(path, desk, now)

  for start in late_breaks {
    Console.print("The break at {start} is too late for a script.")
  }

  for start in started_drafts {
    Console.print("The break at {start} started before it was issued.")
  }

  for notice in notices { Console.print("Card {notice.card} {notice.text()}.") }
  for line in report.dropped_cards(desk, dropped, now) { Console.print(line) }
  for page in pages {
    Console.print("{if page.is_revised { "Revised" } else { "Wrote" }} scripts/{page.name}")
  }

  Console.print(report.summary(desk, now))
  if Stdout.flush() is :done { folder.mark_reported(path) }
  if notices.any(notice => notice.needs_fixing()) { cards_need_fixing } else { 0 }
}

fn take_file<T: Owned>(
  file: cli.File?,
  take_in: fn(Str) -> List<T> fails sheet.Mistake,
) -> List<T> {
  named = file else return []
  text = io.read_text(named.path())
  take_in(text) catch e {
    fail error.other("{named.text()}, line {e.line}: {system.unquoted_line(e.reason)}")
  }
}

fn local_time() -> Start {
  local = zone.local(system.time_zone()).to_local(Clock.now())
  Start { date: local.date, time: local.time }
}
