// Keeps a desk in a folder: desk.json is its memory, and scripts/ has the pages still in use.
// An empty file named unreported is there from when a run starts saving until its report is out.
import error
import io
import json
import ./desk { Desk }
import ./script
import ./start { Start }

pub data Written { name: Text, is_revised: Bool }

// What a run does with a break's page.
type Change =
  | leave
  | write(Text)
  | revise(Text)  // An earlier printing may be in the announcer's hands.
  | remove_logged
  | remove_stray

pub fn create(folder: Path) {
  io.make_folders("{folder}/scripts")
  io.save_new("{folder}/desk.json", json.encode(Desk.new()))
}

// Waits for any other run on this desk to finish.
pub fn lock(folder: Path) -> io.Lock {
  io.lock("{folder}/") catch io.Error { reason: :missing, .. } { fail no_desk() }
}

// A missing desk isn't taken for an empty one, which would greet everyone again.
pub fn load(folder: Path) -> Desk {
  saved = io.read("{folder}/desk.json") catch io.Error { reason: :missing, .. } { fail no_desk() }
  json.decode_saved<Desk>(saved) catch e { fail error.other("desk.json is damaged: {e}") }
}

fn no_desk() -> error.Error {
  error.other("there's no desk in that folder (`greetings init` starts a new one)")
}

// Saves the desk, and brings scripts/ up to date with it. If this is cut short, a page may be
// missing until the next run, but none that's still to be read disagrees with the saved desk. The
// caller holds the lock.
pub fn save(folder: Path, desk: Desk, now: Start) -> List<Written> {
  // No greeting is handed to the announcer until the desk remembers it.
  claim before write_page(_, _, _) { write_desk(folder, desk) returned _ }

  // What's written is an issued break's page, as the saved desk has it, under that break's name.
  claim before write_page(_, name, text) { is_page(desk, name, text) }

  // Once a break has started, its page is only written if it's missing, and only removed after its
  // log has been saved.
  claim before write_page(_, name, _) {
    is_still_to_start(desk, name, now)
      or (last io.list_names returned listed and not listed.has(name))
  }

  claim before remove_page(_, name) {
    is_still_to_start(desk, name, now)
      or (is_logged(desk, name) and write_desk(folder, desk) returned _)
  }

  // If the last run never gave its report, any page may differ from the one that was printed.
  was_cut_short = io.exists("{folder}/unreported")
  _ = io.open_to_write("{folder}/unreported")

  io.make_folders("{folder}/scripts")
  existing = Set.of(io.list_names("{folder}/scripts"))
  var changes = List<(Text, Change)>()
  for start in desk.schedule.breaks.keys().sorted() {
    invariant every (name, change) in changes {
      is_safe(change, desk, name, now, existing.has(name))
    }

    name = page_name(start)
    change = change_for(folder, desk, start, now, existing.has(name), was_cut_short)
    changes.push((name, change))
  }

  // A page that's out of date goes before the desk is saved, and a logged one only afterward.
  for (name, change) in changes {
    if change is :revise(_) | :remove_stray and existing.has(name) { remove_page(folder, name) }
  }

  write_desk(folder, desk)
  for (name, change) in changes {
    if change is :remove_logged { remove_page(folder, name) }
  }

  var written = List<Written>()
  for (name, change) in changes {
    if change is :write(text) | :revise(text) {
      write_page(folder, name, text)
      written.push(Written { name, is_revised: change is :revise(_) })
    }
  }

  written
}

// Decides what becomes of one break's page, which may or may not be on disk. It changes nothing.
fn change_for(
  folder: Path,
  desk: Desk,
  start: Start,
  now: Start,
  is_on_disk: Bool,
  was_cut_short: Bool,
) -> Change {
  claim if succeeds { is_safe(result, desk, page_name(start), now, is_on_disk) }

  booked = desk.schedule.breaks[start]

  // A started break's page is the record to fill in the log from, whatever has changed since.
  if start <= now {
    if is_on_disk {
      return if booked.is_logged { :remove_logged } else { :leave }
    }

    return if booked.needs_log() { :write(script.page(desk, start)) } else { :leave }
  }

  // A draft has no page, and nor has a logged break if the clock was put back.
  if not booked.is_issued() or booked.is_logged {
    return if is_on_disk { :remove_stray } else { :leave }
  }

  text = script.page(desk, start)
  differs = is_on_disk and io.read("{folder}/scripts/{page_name(start)}") != text.bytes
  if differs or was_cut_short { return :revise(text) }
  if is_on_disk { :leave } else { :write(text) }
}

// Notes that the operator has been told which pages `save` wrote.
pub fn mark_reported(folder: Path) { io.remove("{folder}/unreported") }

// What `save`'s claims need of a change to the page with this name.
spec fn is_safe(change: Change, desk: Desk, name: Str, now: Start, is_on_disk: Bool) -> Bool {
  match change {
    :leave => true
    :write(text) => is_page(desk, name, text) and not is_on_disk
    :revise(text) => is_page(desk, name, text) and is_still_to_start(desk, name, now)
    :remove_logged => is_logged(desk, name)
    :remove_stray => is_still_to_start(desk, name, now)
  }
}

spec fn is_page(desk: Desk, name: Str, text: Str) -> Bool {
  any start, _ in desk.schedule.breaks {
    desk.schedule.has_issued(start)
      and name == page_name(start)
      and text == script.page(desk, start)
  }
}

spec fn is_still_to_start(desk: Desk, name: Str, now: Start) -> Bool {
  any start, _ in desk.schedule.breaks { name == page_name(start) and start > now }
}

spec fn is_logged(desk: Desk, name: Str) -> Bool {
  any start, booked in desk.schedule.breaks { name == page_name(start) and booked.is_logged }
}

fn page_name(start: Start) -> Text { "{start.date}_{start.clock_text().replace(":", "")}.txt" }

fn write_desk(folder: Path, desk: Desk) { io.save("{folder}/desk.json", json.encode(desk)) }

fn write_page(folder: Path, name: Str, text: Str) { io.save("{folder}/scripts/{name}", text) }

fn remove_page(folder: Path, name: Str) { io.remove("{folder}/scripts/{name}") }
