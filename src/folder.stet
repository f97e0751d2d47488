// Keeps a desk in a folder: desk.json is its memory, and scripts/ has the pages still in use.
// An empty file named unreported is there from when a run starts saving until its report is out.
import error
import io
import json
import ./desk { Desk }
import ./schedule { Break }
import ./script
import ./start { Start }

pub data Written { name: Text, is_revised: Bool }

pub fn create(folder: Path) {
  io.make_folders("{folder}/scripts")
  io.save_new("{folder}/desk.json", json.encode(Desk.new()))
}

// Waits for any other run on this desk to finish.
pub fn lock(folder: Path) -> io.Lock {
  io.lock("{folder}/") catch io.Error { reason: :missing, .. } { fail no_desk() }
}

// A missing desk isn't taken for an empty one, which would greet everyone again.
pub fn load(folder: Path) -> Desk {
  saved = io.read("{folder}/desk.json") catch io.Error { reason: :missing, .. } { fail no_desk() }
  json.decode_saved<Desk>(saved) catch e { fail error.other("desk.json is damaged: {e}") }
}

fn no_desk() -> error.Error {
  error.other("there's no desk in that folder (`greetings init` starts a new one)")
}

// Saves the desk, and brings scripts/ up to date with it. If this is cut short, a page may be
// missing until the next run, but none that's still to be read disagrees with the saved desk. The
// caller holds the lock.
pub fn save(folder: Path, desk: Desk, now: Start) -> List<Written> {
  // No greeting is handed to the announcer until the desk remembers it.
  claim before write_page(_, _, _) { write_desk(folder, desk) returned _ }

  // What's written is an issued break's page, as the saved desk has it, under that break's name.
  claim before write_page(_, name, text) { is_page(desk, name, text) }

  // Once a break has started, its page is only written if it's missing, and only removed after its
  // log has been saved.
  claim before write_page(_, name, _) {
    is_still_to_start(desk, name, now)
      or (last io.list_names returned listed and not listed.has(name))
  }

  claim before remove_page(_, name) {
    is_still_to_start(desk, name, now)
      or (is_logged(desk, name) and write_desk(folder, desk) returned _)
  }

  // If the last run never gave its report, any page may differ from the one that was printed.
  was_cut_short = io.exists("{folder}/unreported")
  _ = io.open_to_write("{folder}/unreported")

  io.make_folders("{folder}/scripts")
  existing = Set.of(io.list_names("{folder}/scripts"))
  var pages = List<(Written, Text)>(), logged = List<Text>()
  for start in desk.schedule.breaks.keys().sorted() {
    invariant every (written, text) in pages { is_page(desk, written.name, text) }
    invariant every (written, _) in pages {
      is_still_to_start(desk, written.name, now) or not existing.has(written.name)
    }

    name = page_name(start)
    has_started = start <= now

    // This page is the record that the log is filled in from, whatever has changed since.
    if has_started and existing.has(name) {
      if desk.schedule.breaks[start].is_logged { logged.push(name) }
      continue
    }

    page = if needs_page(desk.schedule.breaks[start], start, now) {
      some(script.page(desk, start))
    } else {
      none
    }

    if existing.has(name) {
      is_current = page is some(text) and io.read("{folder}/scripts/{name}") == text.bytes
      if is_current and not was_cut_short { continue }
      remove_page(folder, name)
    }

    if page is some(text) {
      is_revised = not has_started and (existing.has(name) or was_cut_short)
      pages.push((Written { name, is_revised }, text))
    }
  }

  write_desk(folder, desk)
  for name in logged { remove_page(folder, name) }
  for (written, text) in pages { write_page(folder, written.name, text) }
  pages.map(((written, _)) => written)
}

// Notes that the operator has been told which pages `save` wrote.
pub fn mark_reported(folder: Path) { io.remove("{folder}/unreported") }

spec fn is_page(desk: Desk, name: Str, text: Str) -> Bool {
  any start, _ in desk.schedule.breaks {
    desk.schedule.has_issued(start)
      and name == page_name(start)
      and text == script.page(desk, start)
  }
}

spec fn is_still_to_start(desk: Desk, name: Str, now: Start) -> Bool {
  any start, _ in desk.schedule.breaks { name == page_name(start) and start > now }
}

spec fn is_logged(desk: Desk, name: Str) -> Bool {
  any start, booked in desk.schedule.breaks { name == page_name(start) and booked.is_logged }
}

// A draft has no page. One stays until its break is logged, since the log goes by its numbers.
fn needs_page(booked: Break, start: Start, now: Start) -> Bool {
  booked.needs_log() or (booked.is_issued() and start > now and not booked.is_logged)
}

fn page_name(start: Start) -> Text { "{start.date}_{start.clock_text().replace(":", "")}.txt" }

fn write_desk(folder: Path, desk: Desk) { io.save("{folder}/desk.json", json.encode(desk)) }

fn write_page(folder: Path, name: Str, text: Str) { io.save("{folder}/scripts/{name}", text) }

fn remove_page(folder: Path, name: Str) { io.remove("{folder}/scripts/{name}") }
