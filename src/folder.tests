// These tests run the command, and look at what it leaves in the desk's folder.
import server/scenarios {
  CommandResult, check_all_or_nothing, check_concurrent, read_file, remove_file, run_command,
  write_file,
}
import ./main {
  cards, failure, first_run, friday, log_run, send_cards, status, thursday, with_desk,
}

test "a desk is never started afresh by accident" with scenarios {
  with_desk(() => {
    expect run_command("run dsek")
      == failure("there's no desk in that folder (`greetings init` starts a new one)")
    write_file("desk/desk.json", "\{")
    expect run_command("run desk").stderr.contains("desk.json is damaged")
    expect run_command("init desk").exit_code == 2 and read_file("desk/desk.json") == "\{"
  })
}

test "running again with the same files changes nothing" with scenarios {
  with_desk(() => {
    _ = run_command(first_run)
    _ = run_command(log_run)
    before = (read_file("desk/desk.json"), read_file(friday))
    expect run_command("{log_run} --cards cards.csv --breaks breaks.csv").exit_code == 0
    expect (read_file("desk/desk.json"), read_file(friday)) == before
  })
}

test "a script stays as it aired until its log, so a sibling isn't greeted again" with scenarios {
  with_desk(() => {
    _ = run_command(first_run)
    as_aired = read_file(thursday)
    write_file("cards.csv", "card,first_name,surname,born,permission\n2,,,,withdrawn")
    expect run_command("run desk --cards cards.csv --now 2027-01-07T08:00") == CommandResult {
      stdout: """
        Card 2 isn't used: permission for this birthday was withdrawn.
        The break at 2027-01-07 08:00 needs its log.
        0 cards are waiting for a place.

        """,
    }

    expect read_file(thursday) == as_aired
    _ = run_command(log_run)
    expect read_file(thursday) is none and read_file(friday)?.contains("Mia") == false
  })
}

test "whatever follows a break's start, only its log touches its script" with scenarios {
  with_desk(() => {
    _ = send_cards(cards, "2027-01-07 08:00,15\n2027-01-07 08:30,0")
    empty_page = "desk/scripts/2027-01-07_0830.txt"
    before = (read_file(thursday), read_file(empty_page))
    expect before.0 is not none and before.1 is not none
    (line, length) = each(
      ("", 15),
      ("", 5),
      ("3,,,,,no,", 15),
      ("3,Ada,Okafor,2022-01-07,,yes,Love from Mum", 15),
      ("5,Tom,Mia,2020-06-01,F1,no,", 15),
    )
    if each(false, true) { write_file("desk/unreported", "") }
    write_file("cards.csv", "{cards}\n{line}")
    write_file("breaks.csv", "break,seconds\n2027-01-07 08:00,{length}\n2027-01-07 08:30,{length}")
    later = run_command("run desk --cards cards.csv --breaks breaks.csv --now 2027-01-07T08:30")
    expect later.exit_code != 2 and not later.stdout.contains("scripts/")
    expect (read_file(thursday), read_file(empty_page)) == before

    write_file("aired.csv", "break,aired\n2027-01-07 08:00,1\n2027-01-07 08:30,none")
    _ = run_command(log_run)
    expect read_file(thursday) is none and read_file(empty_page) is none
  })
}

test "a started break's missing script is written, and never as a revision" with scenarios {
  with_desk(() => {
    _ = run_command(first_run)
    as_aired = read_file(thursday)
    remove_file(thursday)
    if each(false, true) { write_file("desk/unreported", "") }
    expect run_command("run desk --now 2027-01-07T09:00").stdout
      .starts_with("Wrote scripts/2027-01-07_0800.txt\n")
    expect read_file(thursday) == as_aired
  })
}

test "a run that's cut short is all or nothing, and running it again finishes it" with scenarios {
  set_time_limit(120s)
  with_desk(() => {
    _ = run_command(first_run)
    check_all_or_nothing(log_run, reads: [status])
  })
}

test "wherever a run is cut short, it or the next calls for the reprint" with scenarios {
  set_time_limit(120s)
  with_desk(() => {
    _ = run_command(first_run)
    write_file("cards.csv", "card,first_name,surname,born,permission\n3,,,,withdrawn")
    var told = ""
    simulate(() => { told.add(run_command(first_run).stdout) })
    told.add(run_command(first_run).stdout)
    expect told.contains("Revised scripts/2027-01-07_0800.txt\n")
    expect read_file(thursday)?.contains("Ada") == false
  })
}

test "wherever a run is cut short, a script is kept until its log is saved" with scenarios {
  set_time_limit(120s)
  with_desk(() => {
    _ = run_command(first_run)
    as_aired = read_file(thursday)
    simulate(() => { _ = run_command(log_run) })
    expect read_file(thursday) == as_aired or run_command(status).stdout.contains("aired at")
  })
}

test "two runs at once act as if one ran after the other" with scenarios {
  set_time_limit(120s)
  with_desk(() => {
    _ = run_command(first_run)
    write_file("more.csv", "card,first_name,surname,born,permission\n5,Ivy,Chen,2022-01-08,yes")
    check_concurrent(log_run, "run desk --cards more.csv --now 2027-01-07T09:00")
  })
}
