// These tests run the command with `--issue-until`. planner.tests covers who gets a draft place.
import server/scenarios { CommandResult, read_file, run_command, write_file }
import ./main { breaks, failure, first_run, friday, thursday, with_desk }

test "a draft has no script until it's issued" with scenarios {
  with_desk(() => {
    expect run_command("{first_run} --issue-until 2027-01-07T07:59").exit_code == 0
    expect run_command(first_run).exit_code == 0
    expect read_file(thursday) is none and read_file(friday) is none

    write_file("cards.csv", "card,first_name,surname,born,permission\n1,,,,no\n2,,,,no")
    expect run_command("{first_run} --issue-until 2027-01-07T08:00").stdout
      .contains("Wrote scripts/2027-01-07_0800.txt\n")
    expect read_file(friday) is none
    expect read_file(thursday) == """
      BIRTHDAY GREETINGS
      Thursday 7 January 2027, 08:00
      Break 0:15, script 0:06

      #1  0:00-0:06  OPTIONAL: leave out if time is short
      Happy birthday to Ada, who is 4 today! Love from Dad.

      """
  })
}

test "drafts that have started are pointed out once, in order, and need no log" with scenarios {
  with_desk(() => {
    write_file("breaks.csv", "break,seconds\n2027-01-07 09:00,0\n2027-01-07 08:00,15")
    _ = run_command("{first_run} --issue-until 2027-01-01T00:00")
    write_file("breaks.csv", "{breaks}2027-01-07 08:30,15")
    write_file("aired.csv", "break,aired\n2027-01-07 08:00,1")
    again = "run desk --cards cards.csv --breaks breaks.csv --now 2027-01-07T09:00"
    expect run_command("{again} --aired aired.csv")
      == failure("\"aired.csv\", line 2: the break at 2027-01-07 08:00 has no greeting #1")

    write_file("aired.csv", "break,aired\n2027-01-07 08:00,none")
    rest = """
      Card 4 isn't used: no permission is recorded.
      3 cards are planned but not issued, from 2027-01-08 08:00.
      0 cards are waiting for a place.

      """
    expect run_command(again + each("", " --aired aired.csv")) == CommandResult {
      stdout: """
        The break at 2027-01-07 08:30 is too late for a script.
        The break at 2027-01-07 08:00 started before it was issued.
        The break at 2027-01-07 09:00 started before it was issued.
        {rest}
        """,
    }

    expect run_command(again) == CommandResult { stdout: rest }
  })
}

test "status shows a draft place until the draft starts" with scenarios {
  with_desk(() => {
    write_file("cards.csv", "card,first_name,surname,born,permission\n1,Mia,Jones,2022-01-07,yes")
    _ = run_command("{first_run} --issue-until 2027-01-01T00:00")
    expect run_command("status desk --now 2027-01-07T07:59").stdout == """
      Card  Child  Birthday    Status
         1  Mia    2027-01-07  planned for 2027-01-07 08:00
      1 card is planned but not issued, from 2027-01-07 08:00.
      0 cards are waiting for a place.

      """
    expect run_command("status desk --now 2027-01-07T08:00").stdout == """
      Card  Child  Birthday    Status
         1  Mia    2027-01-07  waiting
      1 card is waiting for a place.

      """
    expect run_command("status desk --now 2027-01-11T00:00").stdout
      .ends_with("missed out\n0 cards are waiting for a place.\n")
  })
}
