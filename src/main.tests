// These tests run the real main on a simulated machine.
import server/scenarios {
  CommandResult, check_all_or_nothing, check_concurrent, read_file, run_command, write_file,
}

const cards = """
  card,first_name,surname,born,family,permission,message
  1,Mia,Jones,2022-01-07,F1,yes,
  2,Leo,Jones,2022-01-07,F1,yes,
  3,Ada,Okafor,2023-01-07,,yes,Love from Dad
  4,Sam,Patel,2021-01-07,,,
  """

const breaks = "break,seconds\n2027-01-07 08:00,15\n2027-01-08 08:00,15\n"
const first_run = "run desk --cards cards.csv --breaks breaks.csv --now 2027-01-07T06:00"
const log_run = "run desk --aired aired.csv --now 2027-01-07T09:00"
const thursday = "desk/scripts/2027-01-07_0800.txt"
const friday = "desk/scripts/2027-01-08_0800.txt"

fn with_desk(scene: fn()) {
  scenarios.run(main, autostart: false, () => {
    write_file("cards.csv", cards)
    write_file("breaks.csv", breaks)
    write_file("aired.csv", "break,aired\n2027-01-07 08:00,1\n")
    expect run_command("init desk") == CommandResult {}
    scene()
  })
}

fn failure(message: Str) -> CommandResult {
  CommandResult { exit_code: 2, stderr: "greetings: {message}\n" }
}

test "a run writes a script for each break, and the log moves a dropped card" with scenarios {
  with_desk(() => {
    expect run_command(first_run) == CommandResult {
      stdout: """
        Card 4 isn't used: no permission is recorded.
        Wrote scripts/2027-01-07_0800.txt
        Wrote scripts/2027-01-08_0800.txt
        0 cards are waiting for a place.

        """,
    }

    expect read_file(thursday) == """
      BIRTHDAY GREETINGS
      Thursday 7 January 2027, 08:00
      Break 0:15, script 0:12

      #1  0:00-0:06
      Happy birthday to Mia and Leo, who are both 5 today!

      #2  0:06-0:12  OPTIONAL: leave out if time is short
      Happy birthday to Ada, who is 4 today! Love from Dad.

      """

    expect run_command(log_run) == CommandResult {
      stdout: """
        Card 3 was dropped. Now: scripted as #1 at 2027-01-08 08:00.
        Revised scripts/2027-01-08_0800.txt
        0 cards are waiting for a place.

        """,
    }

    expect read_file(thursday) is none
    expect read_file(friday)?.ends_with("to Ada, who was 4 yesterday! Love from Dad.\n") == true
  })
}

test "a mistake in a file changes nothing" with scenarios {
  with_desk(() => {
    before = read_file("desk/desk.json")
    expect run_command("{first_run} --aired aired.csv")
      == failure("\"aired.csv\", line 2: the break at 2027-01-07 08:00 hasn't started yet")
    expect run_command("{first_run} --aired x") == failure("\"x\": no such file or folder")
    expect read_file("desk/desk.json") == before and read_file(thursday) is none
  })
}

test "a flawed card doesn't hold up the others" with scenarios {
  with_desk(() => {
    write_file("cards.csv", "{cards}\n5,Ivy,Chen,soon,,yes,")
    expect run_command(first_run).exit_code == 1 and read_file(thursday) is not none
  })
}

test "a permission that isn't understood is pointed out, as is the card still used" with scenarios {
  with_desk(() => {
    write_file("cards.csv", "{cards}\n8,Mia,Jones,2022-01-07,F1,yes,")
    _ = run_command(first_run)
    write_file("cards.csv", "card,first_name,surname,born,permission\n1,,,,revoked")
    expect run_command(first_run) == CommandResult {
      exit_code: 1,
      stdout: """
        Card 1 isn't used: permission has to be yes, no, withdrawn or blank.
        Card 1 is stopped, but card 8 is still used for this child.
        0 cards are waiting for a place.

        """,
    }
  })
}

test "a desk is never started afresh by accident" with scenarios {
  with_desk(() => {
    expect run_command("run dsek")
      == failure("there's no desk in that folder (`greetings init` starts a new one)")
    write_file("desk/desk.json", "\{")
    expect run_command("run desk").stderr.contains("desk.json is damaged")
    expect run_command("init desk").exit_code == 2 and read_file("desk/desk.json") == "\{"
  })
}

test "status says where each card stands" with scenarios {
  with_desk(() => {
    _ = run_command(first_run)
    write_file(
      "cards.csv",
      """
        card,first_name,surname,born,permission
        2,,,,no
        5,Mia,Jones,2022-01-07,yes
        6,Ivy,Chen,2022-01-01,yes
        7,Max,Chen,2022-02-01,yes
        8,Sam,Patel,2021-01-07,withdrawn
        9,Zak,Amin,2021-01-08,yes
        """,
    )
    _ = run_command(first_run)
    write_file("breaks.csv", "break,seconds\n2027-01-08 08:00,0\n2027-01-06 08:00,9\n")
    expect run_command("run desk --breaks breaks.csv --now 2027-01-07T06:00").stdout
      .starts_with("The break at 2027-01-06 08:00 is too late for a script.\n")
    expect run_command("status desk --now 2027-01-07T09:00").stdout == """
      Card  Child  Birthday    Status
         1  Mia    2027-01-07  awaiting the log for #3 at 2027-01-07 08:00
         2                     no permission
         3  Ada    2027-01-07  awaiting the log for #2 at 2027-01-07 08:00
         5  Mia    2027-01-07  repeats card 1
         6  Ivy    2027-01-01  missed out
         7  Max    2027-02-01  waiting
         8                     withdrawn
         9  Zak    2027-01-08  cut from #1 at 2027-01-08 08:00, and held until its log
      The break at 2027-01-07 08:00 needs its log.
      1 card is waiting for a place.

      """

    _ = run_command(log_run)
    expect run_command("status desk").stdout
      .contains("1  Mia    2027-01-07  aired at 2027-01-07 08:00")
  })
}

const status = "status desk --now 2027-01-07T09:00"

test "running again with the same files changes nothing" with scenarios {
  with_desk(() => {
    _ = run_command(first_run)
    _ = run_command(log_run)
    before = (read_file("desk/desk.json"), read_file(friday))
    expect run_command("{log_run} --cards cards.csv --breaks breaks.csv").exit_code == 0
    expect (read_file("desk/desk.json"), read_file(friday)) == before
  })
}

test "a run that's cut short is all or nothing, and running it again finishes it" with scenarios {
  set_time_limit(120s)
  with_desk(() => {
    _ = run_command(first_run)
    check_all_or_nothing(log_run, reads: [status])
  })
}

test "two runs at once act as if one ran after the other" with scenarios {
  set_time_limit(120s)
  with_desk(() => {
    _ = run_command(first_run)
    write_file("more.csv", "card,first_name,surname,born,permission\n5,Ivy,Chen,2022-01-08,yes")
    check_concurrent(log_run, "run desk --cards more.csv --now 2027-01-07T09:00")
  })
}

test "wherever a run is cut short, it or the next calls for the reprint" with scenarios {
  set_time_limit(120s)
  with_desk(() => {
    _ = run_command(first_run)
    write_file("cards.csv", "card,first_name,surname,born,permission\n3,,,,withdrawn")
    var told = ""
    simulate(() => { told.add(run_command(first_run).stdout) })
    told.add(run_command(first_run).stdout)
    expect told.contains("Revised scripts/2027-01-07_0800.txt\n")
    expect read_file(thursday)?.contains("Ada") == false
  })
}
