// These tests run the real main on a simulated machine.
import server/scenarios {
  CommandResult, check_all_or_nothing, check_concurrent, read_file, remove_file, run_command,
  write_file,
}

const cards = """
  card,first_name,surname,born,family,permission,message
  1,Mia,Jones,2022-01-07,F1,yes,
  2,Leo,Jones,2022-01-07,F1,yes,
  3,Ada,Okafor,2023-01-07,,yes,Love from Dad
  4,Sam,Patel,2021-01-07,,,
  """

const breaks = "break,seconds\n2027-01-07 08:00,15\n2027-01-08 08:00,15\n"
const first_run = "run desk --cards cards.csv --breaks breaks.csv --now 2027-01-07T06:00"
const log_run = "run desk --aired aired.csv --now 2027-01-07T09:00"
pub const thursday = "desk/scripts/2027-01-07_0800.txt"
const friday = "desk/scripts/2027-01-08_0800.txt"

pub fn with_desk(scene: fn()) {
  scenarios.run(main, autostart: false, () => {
    write_file("cards.csv", cards)
    write_file("breaks.csv", breaks)
    write_file("aired.csv", "break,aired\n2027-01-07 08:00,1\n")
    expect run_command("init desk") == CommandResult {}
    scene()
  })
}

pub fn failure(message: Str) -> CommandResult {
  CommandResult { exit_code: 2, stderr: "greetings: {message}\n" }
}

test "a run writes a script for each break, and the log moves a dropped card" with scenarios {
  with_desk(() => {
    expect run_command(first_run) == CommandResult {
      stdout: """
        Card 4 isn't used: no permission is recorded.
        Wrote scripts/2027-01-07_0800.txt
        Wrote scripts/2027-01-08_0800.txt
        0 cards are waiting for a place.

        """,
    }

    expect read_file(thursday) == """
      BIRTHDAY GREETINGS
      Thursday 7 January 2027, 08:00
      Break 0:15, script 0:12

      #1  0:00-0:06
      Happy birthday to Mia and Leo, who are both 5 today!

      #2  0:06-0:12  OPTIONAL: leave out if time is short
      Happy birthday to Ada, who is 4 today! Love from Dad.

      """

    expect run_command(log_run) == CommandResult {
      stdout: """
        Card 3 was dropped. Now: scripted as #1 at 2027-01-08 08:00.
        Revised scripts/2027-01-08_0800.txt
        0 cards are waiting for a place.

        """,
    }

    expect read_file(thursday) is none
    expect read_file(friday)?.ends_with("to Ada, who was 4 yesterday! Love from Dad.\n") == true
  })
}

test "a mistake in a file changes nothing" with scenarios {
  with_desk(() => {
    before = read_file("desk/desk.json")
    expect run_command("{first_run} --aired aired.csv")
      == failure("\"aired.csv\", line 2: the break at 2027-01-07 08:00 hasn't started yet")
    expect run_command("{first_run} --aired x") == failure("\"x\": no such file or folder")
    expect read_file("desk/desk.json") == before and read_file(thursday) is none
  })
}

test "a flawed card doesn't hold up the others" with scenarios {
  with_desk(() => {
    write_file("cards.csv", "{cards}\n5,Ivy,Chen,soon,,yes,")
    expect run_command(first_run).exit_code == 1 and read_file(thursday) is not none
  })
}

test "a permission that isn't understood is pointed out, as is the card still used" with scenarios {
  with_desk(() => {
    write_file("cards.csv", "{cards}\n8,Mia,Jones,2022-01-07,F1,yes,")
    _ = run_command(first_run)
    write_file("cards.csv", "card,first_name,surname,born,permission\n1,,,,revoked")
    expect run_command(first_run) == CommandResult {
      exit_code: 1,
      stdout: """
        Card 1 isn't used: permission has to be yes, no, withdrawn or blank.
        Card 1 is stopped, but card 8 is still used for this child.
        0 cards are waiting for a place.

        """,
    }
  })
}

test "a desk is never started afresh by accident" with scenarios {
  with_desk(() => {
    expect run_command("run dsek")
      == failure("there's no desk in that folder (`greetings init` starts a new one)")
    write_file("desk/desk.json", "\{")
    expect run_command("run desk").stderr.contains("desk.json is damaged")
    expect run_command("init desk").exit_code == 2 and read_file("desk/desk.json") == "\{"
  })
}

test "status says where each card stands" with scenarios {
  with_desk(() => {
    _ = run_command(first_run)
    write_file(
      "cards.csv",
      """
        card,first_name,surname,born,permission
        2,,,,no
        5,Mia,Jones,2022-01-07,yes
        6,Ivy,Chen,2022-01-01,yes
        7,Max,Chen,2022-02-01,yes
        8,Sam,Patel,2021-01-07,withdrawn
        9,Zak,Amin,2021-01-08,yes
        """,
    )
    _ = run_command(first_run)
    write_file("breaks.csv", "break,seconds\n2027-01-08 08:00,0\n2027-01-06 08:00,9\n")
    expect run_command("run desk --breaks breaks.csv --now 2027-01-07T06:00").stdout
      .starts_with("The break at 2027-01-06 08:00 is too late for a script.\n")
    expect run_command("status desk --now 2027-01-07T09:00").stdout == """
      Card  Child  Birthday    Status
         1  Mia    2027-01-07  awaiting the log for #3 at 2027-01-07 08:00
         2                     no permission
         3  Ada    2027-01-07  awaiting the log for #2 at 2027-01-07 08:00
         5  Mia    2027-01-07  repeats card 1
         6  Ivy    2027-01-01  missed out
         7  Max    2027-02-01  waiting
         8                     withdrawn
         9  Zak    2027-01-08  cut from #1 at 2027-01-08 08:00, and held until its log
      The break at 2027-01-07 08:00 needs its log.
      1 card is waiting for a place.

      """

    _ = run_command(log_run)
    expect run_command("status desk").stdout
      .contains("1  Mia    2027-01-07  aired at 2027-01-07 08:00")
  })
}

const status = "status desk --now 2027-01-07T09:00"

test "running again with the same files changes nothing" with scenarios {
  with_desk(() => {
    _ = run_command(first_run)
    _ = run_command(log_run)
    before = (read_file("desk/desk.json"), read_file(friday))
    expect run_command("{log_run} --cards cards.csv --breaks breaks.csv").exit_code == 0
    expect (read_file("desk/desk.json"), read_file(friday)) == before
  })
}

test "a run that's cut short is all or nothing, and running it again finishes it" with scenarios {
  set_time_limit(120s)
  with_desk(() => {
    _ = run_command(first_run)
    check_all_or_nothing(log_run, reads: [status])
  })
}

test "two runs at once act as if one ran after the other" with scenarios {
  set_time_limit(120s)
  with_desk(() => {
    _ = run_command(first_run)
    write_file("more.csv", "card,first_name,surname,born,permission\n5,Ivy,Chen,2022-01-08,yes")
    check_concurrent(log_run, "run desk --cards more.csv --now 2027-01-07T09:00")
  })
}

test "wherever a run is cut short, it or the next calls for the reprint" with scenarios {
  set_time_limit(120s)
  with_desk(() => {
    _ = run_command(first_run)
    write_file("cards.csv", "card,first_name,surname,born,permission\n3,,,,withdrawn")
    var told = ""
    simulate(() => { told.add(run_command(first_run).stdout) })
    told.add(run_command(first_run).stdout)
    expect told.contains("Revised scripts/2027-01-07_0800.txt\n")
    expect read_file(thursday)?.contains("Ada") == false
  })
}

pub fn send_cards(text: Str, breaks_listed: Str = "") -> CommandResult {
  write_file("cards.csv", text)
  write_file("breaks.csv", "break,seconds\n{breaks_listed}")
  run_command(first_run)
}

test "a draft has no script until it's issued" with scenarios {
  with_desk(() => {
    expect run_command("{first_run} --issue-until 2027-01-07T07:59").exit_code == 0
    expect run_command(first_run).exit_code == 0
    expect read_file(thursday) is none and read_file(friday) is none

    write_file("cards.csv", "card,first_name,surname,born,permission\n1,,,,no\n2,,,,no")
    expect run_command("{first_run} --issue-until 2027-01-07T08:00").stdout
      .contains("Wrote scripts/2027-01-07_0800.txt\n")
    expect read_file(friday) is none
    expect read_file(thursday) == """
      BIRTHDAY GREETINGS
      Thursday 7 January 2027, 08:00
      Break 0:15, script 0:06

      #1  0:00-0:06  OPTIONAL: leave out if time is short
      Happy birthday to Ada, who is 4 today! Love from Dad.

      """
  })
}

test "a time to issue until is read like the time now" with scenarios {
  with_desk(() => {
    refused = run_command("{first_run} --issue-until 2027-01-07")
    expect refused.exit_code == 2 and refused.stderr.contains("a time such as 2027-01-07 08:25")
  })
}

// It has an empty break on Thursday, and Mia in Friday's.
const desk_before_drafts: Str = embed "golden/desk_before_drafts.json"

test "every break in an older desk counts as issued" with scenarios {
  with_desk(() => {
    write_file("desk/desk.json", desk_before_drafts)
    expect run_command("run desk --issue-until 2027-01-01T00:00 --now 2027-01-07T06:00").stdout
      == """
        Wrote scripts/2027-01-07_0800.txt
        Wrote scripts/2027-01-08_0800.txt
        0 cards are waiting for a place.

        """
    expect read_file(friday)?.contains("Mia") == true
  })
}

test "drafts that have started are pointed out once, in order, and need no log" with scenarios {
  with_desk(() => {
    write_file("breaks.csv", "break,seconds\n2027-01-07 09:00,0\n2027-01-07 08:00,15")
    _ = run_command("{first_run} --issue-until 2027-01-01T00:00")
    write_file("breaks.csv", "{breaks}2027-01-07 08:30,15")
    write_file("aired.csv", "break,aired\n2027-01-07 08:00,1")
    again = "run desk --cards cards.csv --breaks breaks.csv --now 2027-01-07T09:00"
    expect run_command("{again} --aired aired.csv")
      == failure("\"aired.csv\", line 2: the break at 2027-01-07 08:00 has no greeting #1")

    write_file("aired.csv", "break,aired\n2027-01-07 08:00,none")
    rest = """
      Card 4 isn't used: no permission is recorded.
      3 cards are planned but not issued, from 2027-01-08 08:00.
      0 cards are waiting for a place.

      """
    expect run_command(again + each("", " --aired aired.csv")) == CommandResult {
      stdout: """
        The break at 2027-01-07 08:30 is too late for a script.
        The break at 2027-01-07 08:00 started before it was issued.
        The break at 2027-01-07 09:00 started before it was issued.
        {rest}
        """,
    }

    expect run_command(again) == CommandResult { stdout: rest }
  })
}

test "status shows a draft place until the draft starts" with scenarios {
  with_desk(() => {
    write_file("cards.csv", "card,first_name,surname,born,permission\n1,Mia,Jones,2022-01-07,yes")
    _ = run_command("{first_run} --issue-until 2027-01-01T00:00")
    expect run_command("status desk --now 2027-01-07T07:59").stdout == """
      Card  Child  Birthday    Status
         1  Mia    2027-01-07  planned for 2027-01-07 08:00
      1 card is planned but not issued, from 2027-01-07 08:00.
      0 cards are waiting for a place.

      """
    expect run_command("status desk --now 2027-01-07T08:00").stdout == """
      Card  Child  Birthday    Status
         1  Mia    2027-01-07  waiting
      1 card is waiting for a place.

      """
    expect run_command("status desk --now 2027-01-11T00:00").stdout
      .ends_with("missed out\n0 cards are waiting for a place.\n")
  })
}

// Returns the greetings on a January page, if each takes one row.
pub fn greetings_at(day_and_time: Str) -> List<Text> {
  page = read_file("desk/scripts/2027-01-{day_and_time}.txt") else panic("the break has a page")
  page.lines().filter(row => row.starts_with("Happy")).map(row => copy row)
}

test "an older desk's card has no town until it's sent again" with scenarios {
  with_desk(() => {
    write_file("desk/desk.json", desk_before_drafts)
    _ = run_command("run desk --now 2027-01-07T06:00")
    expect greetings_at("08_0800") == ["Happy birthday to Mia, who is 5 today!"]
    _ = send_cards("card,first_name,surname,born,permission,town\n1,Mia,Jones,2022-01-08,yes,York")
    expect greetings_at("08_0800") == ["Happy birthday to Mia from York, who is 5 today!"]
  })
}

test "a command that gives an option twice is refused, and changes nothing" with scenarios {
  with_desk(() => {
    _ = run_command(first_run)
    write_file("withdrawals.csv", "card,first_name,surname,born,permission\n1,,,,withdrawn")
    before = (read_file("desk/desk.json"), read_file(thursday))
    (command, option) = each(
      ("run desk --cards withdrawals.csv --cards cards.csv --now 2027-01-07T06:00", "--cards"),
      ("{first_run} --cards=withdrawals.csv", "--cards"),
      ("{first_run} --breaks breaks.csv", "--breaks"),
      ("{log_run} --aired aired.csv", "--aired"),
      ("{log_run} --now 2027-01-07T10:00", "--now"),
      ("{log_run} --issue-until 2027-01-08T00:00 --issue-until 2027-01-09T00:00", "--issue-until"),
      ("{status} --now 2027-01-07T10:00", "--now"),
    )
    refused = run_command(command)
    expect refused.exit_code == 2 and refused.stdout == ""
    expect refused.stderr.contains("{option} was given twice")
    expect (read_file("desk/desk.json"), read_file(thursday)) == before
  })
}

test "a no under another child's number is pointed out, as is the card still used" with scenarios {
  with_desk(() => {
    _ = run_command(first_run)
    write_file("cards.csv", "card,first_name,surname,born,permission\n3,Mia,Jones,2022-01-07,no")
    expect run_command(first_run) == CommandResult {
      exit_code: 1,
      stdout: """
        Card 3 isn't used: no permission is recorded.
        Card 3 has to be checked: its number belongs to another child's card.
        Card 3 has a line without permission, but card 1 is still used for the child that it names.
        Revised scripts/2027-01-07_0800.txt
        0 cards are waiting for a place.

        """,
    }

    expect greetings_at("07_0800") == ["Happy birthday to Mia and Leo, who are both 5 today!"]
  })
}

test "a script stays as it aired until its log, so a sibling isn't greeted again" with scenarios {
  with_desk(() => {
    _ = run_command(first_run)
    as_aired = read_file(thursday)
    write_file("cards.csv", "card,first_name,surname,born,permission\n2,,,,withdrawn")
    expect run_command("run desk --cards cards.csv --now 2027-01-07T08:00") == CommandResult {
      stdout: """
        Card 2 isn't used: permission for this birthday was withdrawn.
        The break at 2027-01-07 08:00 needs its log.
        0 cards are waiting for a place.

        """,
    }

    expect read_file(thursday) == as_aired
    _ = run_command(log_run)
    expect read_file(thursday) is none and read_file(friday)?.contains("Mia") == false
  })
}

test "whatever follows a break's start, only its log touches its script" with scenarios {
  with_desk(() => {
    _ = send_cards(cards, "2027-01-07 08:00,15\n2027-01-07 08:30,0")
    empty_page = "desk/scripts/2027-01-07_0830.txt"
    before = (read_file(thursday), read_file(empty_page))
    expect before.0 is not none and before.1 is not none
    (line, length) = each(
      ("", 15),
      ("", 5),
      ("3,,,,,no,", 15),
      ("3,Ada,Okafor,2022-01-07,,yes,Love from Mum", 15),
      ("5,Tom,Mia,2020-06-01,F1,no,", 15),
    )
    if each(false, true) { write_file("desk/unreported", "") }
    write_file("cards.csv", "{cards}\n{line}")
    write_file("breaks.csv", "break,seconds\n2027-01-07 08:00,{length}\n2027-01-07 08:30,{length}")
    later = run_command("run desk --cards cards.csv --breaks breaks.csv --now 2027-01-07T08:30")
    expect later.exit_code != 2 and not later.stdout.contains("scripts/")
    expect (read_file(thursday), read_file(empty_page)) == before

    write_file("aired.csv", "break,aired\n2027-01-07 08:00,1\n2027-01-07 08:30,none")
    _ = run_command(log_run)
    expect read_file(thursday) is none and read_file(empty_page) is none
  })
}

test "a started break's missing script is written, and never as a revision" with scenarios {
  with_desk(() => {
    _ = run_command(first_run)
    as_aired = read_file(thursday)
    remove_file(thursday)
    if each(false, true) { write_file("desk/unreported", "") }
    expect run_command("run desk --now 2027-01-07T09:00").stdout
      .starts_with("Wrote scripts/2027-01-07_0800.txt\n")
    expect read_file(thursday) == as_aired
  })
}

test "wherever a run is cut short, a script is kept until its log is saved" with scenarios {
  set_time_limit(120s)
  with_desk(() => {
    _ = run_command(first_run)
    as_aired = read_file(thursday)
    simulate(() => { _ = run_command(log_run) })
    expect read_file(thursday) == as_aired or run_command(status).stdout.contains("aired at")
  })
}
