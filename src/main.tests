// These tests run the real main on a simulated machine, and look at its options, exit codes and
// reports. The other tests that run the command share the helpers at the top.
import server/scenarios {
  CommandResult, check_all_or_nothing, check_concurrent, read_file, remove_file, run_command,
  write_file,
}

pub const cards = """
  card,first_name,surname,born,family,permission,message
  1,Mia,Jones,2022-01-07,F1,yes,
  2,Leo,Jones,2022-01-07,F1,yes,
  3,Ada,Okafor,2023-01-07,,yes,Love from Dad
  4,Sam,Patel,2021-01-07,,,
  """

pub const breaks = "break,seconds\n2027-01-07 08:00,15\n2027-01-08 08:00,15\n"
pub const first_run = "run desk --cards cards.csv --breaks breaks.csv --now 2027-01-07T06:00"
pub const log_run = "run desk --aired aired.csv --now 2027-01-07T09:00"
pub const status = "status desk --now 2027-01-07T09:00"
pub const thursday = "desk/scripts/2027-01-07_0800.txt"
pub const friday = "desk/scripts/2027-01-08_0800.txt"

pub fn with_desk(scene: fn()) {
  scenarios.run(main, autostart: false, () => {
    write_file("cards.csv", cards)
    write_file("breaks.csv", breaks)
    write_file("aired.csv", "break,aired\n2027-01-07 08:00,1\n")
    expect run_command("init desk") == CommandResult {}
    scene()
  })
}

pub fn failure(message: Str) -> CommandResult {
  CommandResult { exit_code: 2, stderr: "greetings: {message}\n" }
}

pub fn send_cards(text: Str, breaks_listed: Str = "") -> CommandResult {
  write_file("cards.csv", text)
  write_file("breaks.csv", "break,seconds\n{breaks_listed}")
  run_command(first_run)
}

// Returns the greetings on a January page, if each takes one row.
pub fn greetings_at(day_and_time: Str) -> List<Text> {
  page = read_file("desk/scripts/2027-01-{day_and_time}.txt") else panic("the break has a page")
  page.lines().filter(row => row.starts_with("Happy")).map(row => copy row)
}

test "a run writes a script for each break, and the log moves a dropped card" with scenarios {
  with_desk(() => {
    expect run_command(first_run) == CommandResult {
      stdout: """
        Card 4 isn't used: no permission is recorded.
        Wrote scripts/2027-01-07_0800.txt
        Wrote scripts/2027-01-08_0800.txt
        0 cards are waiting for a place.

        """,
    }

    expect read_file(thursday) == """
      BIRTHDAY GREETINGS
      Thursday 7 January 2027, 08:00
      Break 0:15, script 0:12

      #1  0:00-0:06
      Happy birthday to Mia and Leo, who are both 5 today!

      #2  0:06-0:12  OPTIONAL: leave out if time is short
      Happy birthday to Ada, who is 4 today! Love from Dad.

      """

    expect run_command(log_run) == CommandResult {
      stdout: """
        Card 3 was dropped. Now: scripted as #1 at 2027-01-08 08:00.
        Revised scripts/2027-01-08_0800.txt
        0 cards are waiting for a place.

        """,
    }

    expect read_file(thursday) is none
    expect read_file(friday)?.ends_with("to Ada, who was 4 yesterday! Love from Dad.\n") == true
  })
}

test "status says where each card stands" with scenarios {
  with_desk(() => {
    _ = run_command(first_run)
    write_file(
      "cards.csv",
      """
        card,first_name,surname,born,permission
        2,,,,no
        5,Mia,Jones,2022-01-07,yes
        6,Ivy,Chen,2022-01-01,yes
        7,Max,Chen,2022-02-01,yes
        8,Sam,Patel,2021-01-07,withdrawn
        9,Zak,Amin,2021-01-08,yes
        """,
    )
    _ = run_command(first_run)
    write_file("breaks.csv", "break,seconds\n2027-01-08 08:00,0\n2027-01-06 08:00,9\n")
    expect run_command("run desk --breaks breaks.csv --now 2027-01-07T06:00").stdout
      .starts_with("The break at 2027-01-06 08:00 is too late for a script.\n")
    expect run_command("status desk --now 2027-01-07T09:00").stdout == """
      Card  Child  Birthday    Status
         1  Mia    2027-01-07  awaiting the log for #3 at 2027-01-07 08:00
         2                     no permission
         3  Ada    2027-01-07  awaiting the log for #2 at 2027-01-07 08:00
         5  Mia    2027-01-07  repeats card 1
         6  Ivy    2027-01-01  missed out
         7  Max    2027-02-01  waiting
         8                     withdrawn
         9  Zak    2027-01-08  cut from #1 at 2027-01-08 08:00, and held until its log
      The break at 2027-01-07 08:00 needs its log.
      1 card is waiting for a place.

      """

    _ = run_command(log_run)
    expect run_command("status desk").stdout
      .contains("1  Mia    2027-01-07  aired at 2027-01-07 08:00")
  })
}

test "a flawed card doesn't hold up the others" with scenarios {
  with_desk(() => {
    write_file("cards.csv", "{cards}\n5,Ivy,Chen,soon,,yes,")
    expect run_command(first_run).exit_code == 1 and read_file(thursday) is not none
  })
}

test "a permission that isn't understood is pointed out, as is the card still used" with scenarios {
  with_desk(() => {
    write_file("cards.csv", "{cards}\n8,Mia,Jones,2022-01-07,F1,yes,")
    _ = run_command(first_run)
    write_file("cards.csv", "card,first_name,surname,born,permission\n1,,,,revoked")
    expect run_command(first_run) == CommandResult {
      exit_code: 1,
      stdout: """
        Card 1 isn't used: permission has to be yes, no, withdrawn or blank.
        Card 1 is stopped, but card 8 is still used for this child.
        0 cards are waiting for a place.

        """,
    }
  })
}

test "a no under another child's number is pointed out, as is the card still used" with scenarios {
  with_desk(() => {
    _ = run_command(first_run)
    write_file("cards.csv", "card,first_name,surname,born,permission\n3,Mia,Jones,2022-01-07,no")
    expect run_command(first_run) == CommandResult {
      exit_code: 1,
      stdout: """
        Card 3 isn't used: no permission is recorded.
        Card 3 has to be checked: its number belongs to another child's card.
        Card 3 has a line without permission, but card 1 is still used for the child that it names.
        Revised scripts/2027-01-07_0800.txt
        0 cards are waiting for a place.

        """,
    }

    expect greetings_at("07_0800") == ["Happy birthday to Mia and Leo, who are both 5 today!"]
  })
}

test "a mistake in a file changes nothing" with scenarios {
  with_desk(() => {
    before = read_file("desk/desk.json")
    expect run_command("{first_run} --aired aired.csv")
      == failure("\"aired.csv\", line 2: the break at 2027-01-07 08:00 hasn't started yet")
    expect run_command("{first_run} --aired x") == failure("\"x\": no such file or folder")
    expect read_file("desk/desk.json") == before and read_file(thursday) is none
  })
}

test "a time to issue until is read like the time now" with scenarios {
  with_desk(() => {
    refused = run_command("{first_run} --issue-until 2027-01-07")
    expect refused.exit_code == 2 and refused.stderr.contains("a time such as 2027-01-07 08:25")
  })
}

test "a command that gives an option twice is refused, and changes nothing" with scenarios {
  with_desk(() => {
    _ = run_command(first_run)
    write_file("withdrawals.csv", "card,first_name,surname,born,permission\n1,,,,withdrawn")
    before = (read_file("desk/desk.json"), read_file(thursday))
    (command, option) = each(
      ("run desk --cards withdrawals.csv --cards cards.csv --now 2027-01-07T06:00", "--cards"),
      ("{first_run} --cards=withdrawals.csv", "--cards"),
      ("{first_run} --breaks breaks.csv", "--breaks"),
      ("{log_run} --aired aired.csv", "--aired"),
      ("{log_run} --now 2027-01-07T10:00", "--now"),
      ("{log_run} --issue-until 2027-01-08T00:00 --issue-until 2027-01-09T00:00", "--issue-until"),
      ("{status} --now 2027-01-07T10:00", "--now"),
    )
    refused = run_command(command)
    expect refused.exit_code == 2 and refused.stdout == ""
    expect refused.stderr.contains("{option} was given twice")
    expect (read_file("desk/desk.json"), read_file(thursday)) == before
  })
}
