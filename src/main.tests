// These tests run the real main on a simulated machine.
import server/scenarios {
  CommandResult, check_all_or_nothing, check_concurrent, read_file, remove_file, run_command,
  write_file,
}

const cards = """
  card,first_name,surname,born,family,permission,message
  1,Mia,Jones,2022-01-07,F1,yes,
  2,Leo,Jones,2022-01-07,F1,yes,
  3,Ada,Okafor,2023-01-07,,yes,Love from Dad
  4,Sam,Patel,2021-01-07,,,
  """

const breaks = "break,seconds\n2027-01-07 08:00,15\n2027-01-08 08:00,15\n"
const first_run = "run desk --cards cards.csv --breaks breaks.csv --now 2027-01-07T06:00"
const log_run = "run desk --aired aired.csv --now 2027-01-07T09:00"
const thursday = "desk/scripts/2027-01-07_0800.txt"
const friday = "desk/scripts/2027-01-08_0800.txt"

fn with_desk(scene: fn()) {
  scenarios.run(main, autostart: false, () => {
    write_file("cards.csv", cards)
    write_file("breaks.csv", breaks)
    write_file("aired.csv", "break,aired\n2027-01-07 08:00,1\n")
    expect run_command("init desk") == CommandResult {}
    scene()
  })
}

fn failure(message: Str) -> CommandResult {
  CommandResult { exit_code: 2, stderr: "greetings: {message}\n" }
}

test "a run writes a script for each break, and the log moves a dropped card" with scenarios {
  with_desk(() => {
    expect run_command(first_run) == CommandResult {
      stdout: """
        Card 4 isn't used: no permission is recorded.
        Wrote scripts/2027-01-07_0800.txt
        Wrote scripts/2027-01-08_0800.txt
        0 cards are waiting for a place.

        """,
    }

    expect read_file(thursday) == """
      BIRTHDAY GREETINGS
      Thursday 7 January 2027, 08:00
      Break 0:15, script 0:12

      #1  0:00-0:06
      Happy birthday to Mia and Leo, who are both 5 today!

      #2  0:06-0:12  OPTIONAL: leave out if time is short
      Happy birthday to Ada, who is 4 today! Love from Dad.

      """

    expect run_command(log_run) == CommandResult {
      stdout: """
        Card 3 was dropped. Now: scripted as #1 at 2027-01-08 08:00.
        Revised scripts/2027-01-08_0800.txt
        0 cards are waiting for a place.

        """,
    }

    expect read_file(thursday) is none
    expect read_file(friday)?.ends_with("to Ada, who was 4 yesterday! Love from Dad.\n") == true
  })
}

test "a mistake in a file changes nothing" with scenarios {
  with_desk(() => {
    before = read_file("desk/desk.json")
    expect run_command("{first_run} --aired aired.csv")
      == failure("\"aired.csv\", line 2: the break at 2027-01-07 08:00 hasn't started yet")
    expect run_command("{first_run} --aired x") == failure("\"x\": no such file or folder")
    expect read_file("desk/desk.json") == before and read_file(thursday) is none
  })
}

test "a flawed card doesn't hold up the others" with scenarios {
  with_desk(() => {
    write_file("cards.csv", "{cards}\n5,Ivy,Chen,soon,,yes,")
    expect run_command(first_run).exit_code == 1 and read_file(thursday) is not none
  })
}

test "a permission that isn't understood is pointed out, as is the card still used" with scenarios {
  with_desk(() => {
    write_file("cards.csv", "{cards}\n8,Mia,Jones,2022-01-07,F1,yes,")
    _ = run_command(first_run)
    write_file("cards.csv", "card,first_name,surname,born,permission\n1,,,,revoked")
    expect run_command(first_run) == CommandResult {
      exit_code: 1,
      stdout: """
        Card 1 isn't used: permission has to be yes, no, withdrawn or blank.
        Card 1 is stopped, but card 8 is still used for this child.
        0 cards are waiting for a place.

        """,
    }
  })
}

test "a desk is never started afresh by accident" with scenarios {
  with_desk(() => {
    expect run_command("run dsek")
      == failure("there's no desk in that folder (`greetings init` starts a new one)")
    write_file("desk/desk.json", "\{")
    expect run_command("run desk").stderr.contains("desk.json is damaged")
    expect run_command("init desk").exit_code == 2 and read_file("desk/desk.json") == "\{"
  })
}

test "status says where each card stands" with scenarios {
  with_desk(() => {
    _ = run_command(first_run)
    write_file(
      "cards.csv",
      """
        card,first_name,surname,born,permission
        2,,,,no
        5,Mia,Jones,2022-01-07,yes
        6,Ivy,Chen,2022-01-01,yes
        7,Max,Chen,2022-02-01,yes
        8,Sam,Patel,2021-01-07,withdrawn
        9,Zak,Amin,2021-01-08,yes
        """,
    )
    _ = run_command(first_run)
    write_file("breaks.csv", "break,seconds\n2027-01-08 08:00,0\n2027-01-06 08:00,9\n")
    expect run_command("run desk --breaks breaks.csv --now 2027-01-07T06:00").stdout
      .starts_with("The break at 2027-01-06 08:00 is too late for a script.\n")
    expect run_command("status desk --now 2027-01-07T09:00").stdout == """
      Card  Child  Birthday    Status
         1  Mia    2027-01-07  awaiting the log for #3 at 2027-01-07 08:00
         2                     no permission
         3  Ada    2027-01-07  awaiting the log for #2 at 2027-01-07 08:00
         5  Mia    2027-01-07  repeats card 1
         6  Ivy    2027-01-01  missed out
         7  Max    2027-02-01  waiting
         8                     withdrawn
         9  Zak    2027-01-08  cut from #1 at 2027-01-08 08:00, and held until its log
      The break at 2027-01-07 08:00 needs its log.
      1 card is waiting for a place.

      """

    _ = run_command(log_run)
    expect run_command("status desk").stdout
      .contains("1  Mia    2027-01-07  aired at 2027-01-07 08:00")
  })
}

const status = "status desk --now 2027-01-07T09:00"

test "running again with the same files changes nothing" with scenarios {
  with_desk(() => {
    _ = run_command(first_run)
    _ = run_command(log_run)
    before = (read_file("desk/desk.json"), read_file(friday))
    expect run_command("{log_run} --cards cards.csv --breaks breaks.csv").exit_code == 0
    expect (read_file("desk/desk.json"), read_file(friday)) == before
  })
}

test "a run that's cut short is all or nothing, and running it again finishes it" with scenarios {
  set_time_limit(120s)
  with_desk(() => {
    _ = run_command(first_run)
    check_all_or_nothing(log_run, reads: [status])
  })
}

test "two runs at once act as if one ran after the other" with scenarios {
  set_time_limit(120s)
  with_desk(() => {
    _ = run_command(first_run)
    write_file("more.csv", "card,first_name,surname,born,permission\n5,Ivy,Chen,2022-01-08,yes")
    check_concurrent(log_run, "run desk --cards more.csv --now 2027-01-07T09:00")
  })
}

test "wherever a run is cut short, it or the next calls for the reprint" with scenarios {
  set_time_limit(120s)
  with_desk(() => {
    _ = run_command(first_run)
    write_file("cards.csv", "card,first_name,surname,born,permission\n3,,,,withdrawn")
    var told = ""
    simulate(() => { told.add(run_command(first_run).stdout) })
    told.add(run_command(first_run).stdout)
    expect told.contains("Revised scripts/2027-01-07_0800.txt\n")
    expect read_file(thursday)?.contains("Ada") == false
  })
}

fn send_cards(text: Str, breaks_listed: Str = "") -> CommandResult {
  write_file("cards.csv", text)
  write_file("breaks.csv", "break,seconds\n{breaks_listed}")
  run_command(first_run)
}

test "a day of shortened breaks, odd permissions, checked lines and look-alikes" with scenarios {
  with_desk(() => {
    ada_and_sam = """
      card,first_name,surname,born,permission,family,message
      1,Ada,Okafor,2023-01-07,yes,,"Have a roaring day, our little dinosaur. Lots of love from Mum and Dad. We love you."
      2,Sam,Patel,2021-01-07,yes,,Love from Mum
      """
    expect send_cards(ada_and_sam, "2027-01-07 08:00,30") == CommandResult {
      stdout: """
        Wrote scripts/2027-01-07_0800.txt
        0 cards are waiting for a place.

        """,
    }

    kit = """
      card,first_name,surname,born,permission,family,message
      3,Kit,Novak,2020-01-07,yes,,
      """
    expect send_cards(kit, "2027-01-07 08:00,15") == CommandResult {
      stdout: """
        Revised scripts/2027-01-07_0800.txt
        1 card is waiting for a place.

        """,
    }

    expect read_file(thursday) == """
      BIRTHDAY GREETINGS
      Thursday 7 January 2027, 08:00
      Break 0:15, script 0:11

      #1  0:00-0:05
      Happy birthday to Ada, who is 4 today!

      #2  0:05-0:11  OPTIONAL: leave out if time is short
      Happy birthday to Sam, who is 6 today! Love from Mum.

      """

    no_families = """
      card,first_name,surname,born,permission,family,message
      4,Mia,Jones,2022-01-07,yes,N/A,
      5,Mia,Chen,2019-01-07,yes,n/a,
      6,Taylor,Singh,2018-01-07,yes,none,
      7,Leo,Taylor,2020-01-07,yes,None,
      8,Mia,Jones,2022-01-07,yes,N/A,
      """
    expect send_cards(no_families, "2027-01-07 16:00,120") == CommandResult {
      stdout: """
        Card 8 repeats card 4, so only one of them is read.
        Wrote scripts/2027-01-07_1600.txt
        0 cards are waiting for a place.

        """,
    }

    revoked = """
      card,first_name,surname,born,permission,family,message
      4,Mia,Jones,2022-01-07,revoked,N/A,
      """
    expect send_cards(revoked) == CommandResult {
      exit_code: 1,
      stdout: """
        Card 4 isn't used: permission has to be yes, no, withdrawn or blank.
        Card 4 is stopped, but card 8 is still used for this child.
        0 cards are waiting for a place.

        """,
    }

    checked = """
      card,first_name,surname,born,permission,family,message,checked
      9,Edward,Ward,2022-01-07,yes,,"Love from Mummy, Daddy and Oscar",Yes
      10,Isabella,Bell,2022-01-07,yes,,,
      11,JoHall,Hall,2022-01-07,yes,,,yes
      12,Ivy,Star,2022-01-07,yes,,Love from Granny Star,yes
      13,Noor,Aziz,2022-01-07,yes,,"Have a lovely day, our little star",yes
      14,Uma,Reyes,2022-01-07,yes,,Love from Nanny on 07700 900123,yes
      """
    expect send_cards(checked) == CommandResult {
      exit_code: 1,
      stdout: """
        Card 10 was set aside: first_name includes the surname.
        Card 11 was set aside: first_name includes the surname.
        Card 12 has a message that may reveal a surname, so the message is left out.
        Card 14 has a message that may reveal a surname, so the message is left out.
        Revised scripts/2027-01-07_1600.txt
        0 cards are waiting for a place.

        """,
    }

    lookalikes = """
      card,first_name,surname,born,permission,family,message
      15,Tom,Baker,2021-01-07,yes,,
      16,Thomas,Baker,2021-01-07,yes,,
      17,Ada,Okafor-Lee,2023-01-07,yes,,
      18,Max,Lund,2021-01-07,yes,F1,
      19,Zoe,Lund,2021-01-07,yes,F1,
      """
    expect send_cards(lookalikes) == CommandResult {
      exit_code: 1,
      stdout: """
        Card 16 may be for the same child as card 15.
        Card 17 may be for the same child as card 1.
        Revised scripts/2027-01-07_1600.txt
        0 cards are waiting for a place.

        """,
    }

    expect run_command("status desk --now 2027-01-07T06:00") == CommandResult {
      stdout: """
        Card  Child   Birthday    Status
           1  Ada     2027-01-07  scripted as #1 at 2027-01-07 08:00
           2  Sam     2027-01-07  scripted as #2 at 2027-01-07 08:00
           3  Kit     2027-01-07  scripted as #1 at 2027-01-07 16:00
           4                      no permission
           5  Mia     2027-01-07  scripted as #3 at 2027-01-07 16:00
           6  Taylor  2027-01-07  scripted as #4 at 2027-01-07 16:00
           7  Leo     2027-01-07  scripted as #5 at 2027-01-07 16:00
           8  Mia     2027-01-07  scripted as #2 at 2027-01-07 16:00
           9  Edward  2027-01-07  scripted as #6 at 2027-01-07 16:00
          12  Ivy     2027-01-07  scripted as #7 at 2027-01-07 16:00
          13  Noor    2027-01-07  scripted as #8 at 2027-01-07 16:00
          14  Uma     2027-01-07  scripted as #9 at 2027-01-07 16:00
          15  Tom     2027-01-07  scripted as #10 at 2027-01-07 16:00
          16  Thomas  2027-01-07  scripted as #11 at 2027-01-07 16:00
          17  Ada     2027-01-07  scripted as #12 at 2027-01-07 16:00
          18  Max     2027-01-07  scripted as #13 at 2027-01-07 16:00
          19  Zoe     2027-01-07  scripted as #13 at 2027-01-07 16:00
        0 cards are waiting for a place.

        """,
    }
  })
}

test "a draft has no script until it's issued" with scenarios {
  with_desk(() => {
    expect run_command("{first_run} --issue-until 2027-01-07T07:59").exit_code == 0
    expect run_command(first_run).exit_code == 0
    expect read_file(thursday) is none and read_file(friday) is none

    write_file("cards.csv", "card,first_name,surname,born,permission\n1,,,,no\n2,,,,no")
    expect run_command("{first_run} --issue-until 2027-01-07T08:00").stdout
      .contains("Wrote scripts/2027-01-07_0800.txt\n")
    expect read_file(friday) is none
    expect read_file(thursday) == """
      BIRTHDAY GREETINGS
      Thursday 7 January 2027, 08:00
      Break 0:15, script 0:06

      #1  0:00-0:06  OPTIONAL: leave out if time is short
      Happy birthday to Ada, who is 4 today! Love from Dad.

      """
  })
}

test "a time to issue until is read like the time now" with scenarios {
  with_desk(() => {
    refused = run_command("{first_run} --issue-until 2027-01-07")
    expect refused.exit_code == 2 and refused.stderr.contains("a time such as 2027-01-07 08:25")
  })
}

// It has an empty break on Thursday, and Mia in Friday's.
const desk_before_drafts: Str = embed "golden/desk_before_drafts.json"

test "every break in an older desk counts as issued" with scenarios {
  with_desk(() => {
    write_file("desk/desk.json", desk_before_drafts)
    expect run_command("run desk --issue-until 2027-01-01T00:00 --now 2027-01-07T06:00").stdout
      == """
        Wrote scripts/2027-01-07_0800.txt
        Wrote scripts/2027-01-08_0800.txt
        0 cards are waiting for a place.

        """
    expect read_file(friday)?.contains("Mia") == true
  })
}

test "drafts that have started are pointed out once, in order, and need no log" with scenarios {
  with_desk(() => {
    write_file("breaks.csv", "break,seconds\n2027-01-07 09:00,0\n2027-01-07 08:00,15")
    _ = run_command("{first_run} --issue-until 2027-01-01T00:00")
    write_file("breaks.csv", "{breaks}2027-01-07 08:30,15")
    write_file("aired.csv", "break,aired\n2027-01-07 08:00,1")
    again = "run desk --cards cards.csv --breaks breaks.csv --now 2027-01-07T09:00"
    expect run_command("{again} --aired aired.csv")
      == failure("\"aired.csv\", line 2: the break at 2027-01-07 08:00 has no greeting #1")

    write_file("aired.csv", "break,aired\n2027-01-07 08:00,none")
    rest = """
      Card 4 isn't used: no permission is recorded.
      3 cards are planned but not issued, from 2027-01-08 08:00.
      0 cards are waiting for a place.

      """
    expect run_command(again + each("", " --aired aired.csv")) == CommandResult {
      stdout: """
        The break at 2027-01-07 08:30 is too late for a script.
        The break at 2027-01-07 08:00 started before it was issued.
        The break at 2027-01-07 09:00 started before it was issued.
        {rest}
        """,
    }

    expect run_command(again) == CommandResult { stdout: rest }
  })
}

test "status shows a draft place until the draft starts" with scenarios {
  with_desk(() => {
    write_file("cards.csv", "card,first_name,surname,born,permission\n1,Mia,Jones,2022-01-07,yes")
    _ = run_command("{first_run} --issue-until 2027-01-01T00:00")
    expect run_command("status desk --now 2027-01-07T07:59").stdout == """
      Card  Child  Birthday    Status
         1  Mia    2027-01-07  planned for 2027-01-07 08:00
      1 card is planned but not issued, from 2027-01-07 08:00.
      0 cards are waiting for a place.

      """
    expect run_command("status desk --now 2027-01-07T08:00").stdout == """
      Card  Child  Birthday    Status
         1  Mia    2027-01-07  waiting
      1 card is waiting for a place.

      """
    expect run_command("status desk --now 2027-01-11T00:00").stdout
      .ends_with("missed out\n0 cards are waiting for a place.\n")
  })
}

test "two days of drafts, with a dropped card, a late twin and a draft that starts" with scenarios {
  with_desk(() => {
    write_file(
      "cards.csv",
      """
        card,first_name,surname,born,permission,family
        1,Ada,Okafor,2023-01-07,yes,
        2,Sam,Patel,2021-01-07,yes,
        3,Kit,Novak,2020-01-08,yes,
        4,Ivy,Chen,2020-01-08,yes,
        5,Mia,Jones,2022-01-09,yes,F1
        6,Noor,Aziz,2022-01-11,yes,
        """,
    )
    write_file(
      "breaks.csv",
      """
        break,seconds
        2027-01-07 08:00,10
        2027-01-08 08:00,10
        2027-01-09 08:00,12
        """,
    )
    expect run_command(
      "run desk --cards cards.csv --breaks breaks.csv --issue-until 2027-01-07T08:00 --now 2027-01-07T06:00"
    )
      == CommandResult {
        stdout: """
          Wrote scripts/2027-01-07_0800.txt
          3 cards are planned but not issued, from 2027-01-08 08:00.
          1 card is waiting for a place.

          """,
      }

    write_file(
      "cards.csv",
      """
        card,first_name,surname,born,permission,family
        7,Leo,Jones,2022-01-09,yes,F1
        """,
    )
    write_file("aired.csv", "break,aired\n2027-01-07 08:00,1")
    expect run_command("run desk --cards cards.csv --aired aired.csv --now 2027-01-07T09:00")
      == CommandResult {
        stdout: """
          Card 2 was dropped. Now: planned for 2027-01-08 08:00.
          5 cards are planned but not issued, from 2027-01-08 08:00.
          1 card is waiting for a place.

          """,
      }

    expect run_command("status desk --now 2027-01-07T09:00") == CommandResult {
      stdout: """
        Card  Child  Birthday    Status
           1  Ada    2027-01-07  aired at 2027-01-07 08:00
           2  Sam    2027-01-07  planned for 2027-01-08 08:00
           3  Kit    2027-01-08  planned for 2027-01-08 08:00
           4  Ivy    2027-01-08  planned for 2027-01-09 08:00
           5  Mia    2027-01-09  planned for 2027-01-09 08:00
           6  Noor   2027-01-11  waiting
           7  Leo    2027-01-09  planned for 2027-01-09 08:00
        5 cards are planned but not issued, from 2027-01-08 08:00.
        1 card is waiting for a place.

        """,
    }

    write_file("aired.csv", "break,aired\n2027-01-08 08:00,1")
    expect run_command(
      "run desk --aired aired.csv --issue-until 2027-01-31T00:00 --now 2027-01-08T09:00"
    ) == failure("\"aired.csv\", line 2: the break at 2027-01-08 08:00 has no greeting #1")

    write_file(
      "breaks.csv",
      """
        break,seconds
        2027-01-08 16:00,10
        2027-01-09 08:00,0
        2027-01-10 08:00,10
        2027-01-11 08:00,10
        """,
    )
    expect run_command(
      "run desk --breaks breaks.csv --issue-until 2027-01-08T23:59 --now 2027-01-08T09:00"
    )
      == CommandResult {
        stdout: """
          The break at 2027-01-08 08:00 started before it was issued.
          Wrote scripts/2027-01-08_1600.txt
          4 cards are planned but not issued, from 2027-01-10 08:00.
          0 cards are waiting for a place.

          """,
      }

    write_file(
      "cards.csv",
      """
        card,first_name,surname,born,permission,family
        8,Uma,Reyes,2021-01-08,yes,
        """,
    )
    write_file(
      "breaks.csv",
      """
        break,seconds
        2027-01-08 16:00,15
        2027-01-08 18:00,10
        """,
    )
    expect run_command(
      "run desk --cards cards.csv --breaks breaks.csv --issue-until 2027-01-08T12:00 --now 2027-01-08T10:00"
    )
      == CommandResult {
        stdout: """
          Revised scripts/2027-01-08_1600.txt
          4 cards are planned but not issued, from 2027-01-08 18:00.
          0 cards are waiting for a place.

          """,
      }

    expect run_command("status desk --now 2027-01-08T18:00") == CommandResult {
      stdout: """
        Card  Child  Birthday    Status
           1  Ada    2027-01-07  aired at 2027-01-07 08:00
           2  Sam    2027-01-07  awaiting the log for #1 at 2027-01-08 16:00
           3  Kit    2027-01-08  awaiting the log for #2 at 2027-01-08 16:00
           4  Ivy    2027-01-08  awaiting the log for #3 at 2027-01-08 16:00
           5  Mia    2027-01-09  planned for 2027-01-10 08:00
           6  Noor   2027-01-11  planned for 2027-01-11 08:00
           7  Leo    2027-01-09  planned for 2027-01-10 08:00
           8  Uma    2027-01-08  waiting
        The break at 2027-01-08 16:00 needs its log.
        3 cards are planned but not issued, from 2027-01-10 08:00.
        1 card is waiting for a place.

        """,
    }
  })
}

// Returns the greetings on a January page, if each takes one row.
fn greetings_at(day_and_time: Str) -> List<Text> {
  page = read_file("desk/scripts/2027-01-{day_and_time}.txt") else panic("the break has a page")
  page.lines().filter(row => row.starts_with("Happy")).map(row => copy row)
}

test "towns are read, corrected, and left out for time or once they differ" with scenarios {
  with_desk(() => {
    with_towns = """
      card,first_name,surname,born,permission,family,town
      1,Mia,Jones,2022-01-07,yes,,Newcastle upon Tyne
      2,Ada,Okafor,2023-01-07,yes,,N/A
      3,Sam,Patel,2021-01-07,yes,,Milton Keynes
      4,Zoe,Novak,2019-01-08,yes,,LS1 4AP
      5,Leo,Chen,2022-01-08,yes,F1,Stoke-on-Trent
      6,Ivy,Chen,2022-01-08,yes,F1,stoke-on-trent
      7,Kit,Nowicki,2020-01-08,yes,,York
      """
    write_file("cards.csv", with_towns)
    write_file(
      "breaks.csv",
      """
        break,seconds
        2027-01-07 08:00,10
        2027-01-07 16:00,10
        2027-01-08 08:00,16
        2027-01-08 16:00,10
        """,
    )
    expect run_command("run desk --cards cards.csv --breaks breaks.csv --now 2027-01-07T06:00")
      == CommandResult {
        stdout: """
          Card 4 has a town that can't be used, so the town is left out.
          Wrote scripts/2027-01-07_0800.txt
          Wrote scripts/2027-01-07_1600.txt
          Wrote scripts/2027-01-08_0800.txt
          Wrote scripts/2027-01-08_1600.txt
          0 cards are waiting for a place.

          """,
      }

    adas_page: List<Text> = [
      "Happy birthday to Ada, who is 4 today!",
      "Happy birthday to Sam, who is 6 today!",
    ]
    zoe = "Happy birthday to Zoe, who is 8 today!"
    expect greetings_at("07_0800")
      == ["Happy birthday to Mia from Newcastle upon Tyne, who is 5 today!"]
    expect greetings_at("07_1600") == adas_page
    expect greetings_at("08_0800")
      == [zoe, "Happy birthday to Leo and Ivy from Stoke-on-Trent, who are both 5 today!"]
    expect greetings_at("08_1600") == ["Happy birthday to Kit from York, who is 7 today!"]

    standings = """
      Card  Child  Birthday    Status
         1  Mia    2027-01-07  scripted as #1 at 2027-01-07 08:00
         2  Ada    2027-01-07  scripted as #1 at 2027-01-07 16:00
         3  Sam    2027-01-07  scripted as #2 at 2027-01-07 16:00
         4  Zoe    2027-01-08  scripted as #1 at 2027-01-08 08:00
         5  Leo    2027-01-08  scripted as #2 at 2027-01-08 08:00
         6  Ivy    2027-01-08  scripted as #2 at 2027-01-08 08:00
         7  Kit    2027-01-08  scripted as #1 at 2027-01-08 16:00
      0 cards are waiting for a place.

      """
    expect run_command("status desk --now 2027-01-07T06:05") == CommandResult { stdout: standings }

    correction_and_repeat = """
      card,first_name,surname,born,permission,family,town
      7,Kit,Nowicki,2020-01-08,yes,,Leeds
      8,Mia,Jones,2022-01-07,yes,,Gateshead
      """
    write_file("cards.csv", correction_and_repeat)
    expect run_command("run desk --cards cards.csv --now 2027-01-07T06:10") == CommandResult {
      stdout: """
        Card 8 repeats card 1, so only one of them is read.
        Revised scripts/2027-01-08_1600.txt
        0 cards are waiting for a place.

        """,
    }

    expect greetings_at("08_1600") == ["Happy birthday to Kit from Leeds, who is 7 today!"]

    late_town = """
      card,first_name,surname,born,permission,family,town
      2,Ada,Okafor,2023-01-07,yes,,Bishop's Stortford
      """
    write_file("cards.csv", late_town)
    write_file("breaks.csv", "break,seconds\n2027-01-07 08:00,5")
    expect run_command("run desk --cards cards.csv --breaks breaks.csv --now 2027-01-07T06:20")
      == CommandResult {
        stdout: """
          Revised scripts/2027-01-07_0800.txt
          0 cards are waiting for a place.

          """,
      }

    expect greetings_at("07_0800") == ["Happy birthday to Mia, who is 5 today!"]
    expect greetings_at("07_1600") == adas_page

    other_town = """
      card,first_name,surname,born,permission,family,town
      6,Ivy,Chen,2022-01-08,yes,F1,Crewe
      """
    write_file("cards.csv", other_town)
    expect run_command("run desk --cards cards.csv --now 2027-01-07T06:30") == CommandResult {
      stdout: """
        Revised scripts/2027-01-08_0800.txt
        0 cards are waiting for a place.

        """,
    }

    expect greetings_at("08_0800") == [zoe, "Happy birthday to Leo and Ivy, who are both 5 today!"]
    expect run_command("status desk --now 2027-01-07T06:35") == CommandResult {
      stdout: standings.replace("0 cards", "   8  Mia    2027-01-07  repeats card 1\n0 cards"),
    }
  })
}

test "an older desk's card has no town until it's sent again" with scenarios {
  with_desk(() => {
    write_file("desk/desk.json", desk_before_drafts)
    _ = run_command("run desk --now 2027-01-07T06:00")
    expect greetings_at("08_0800") == ["Happy birthday to Mia, who is 5 today!"]
    _ = send_cards("card,first_name,surname,born,permission,town\n1,Mia,Jones,2022-01-08,yes,York")
    expect greetings_at("08_0800") == ["Happy birthday to Mia from York, who is 5 today!"]
  })
}

test "a command that gives an option twice is refused, and changes nothing" with scenarios {
  with_desk(() => {
    _ = run_command(first_run)
    write_file("withdrawals.csv", "card,first_name,surname,born,permission\n1,,,,withdrawn")
    before = (read_file("desk/desk.json"), read_file(thursday))
    (command, option) = each(
      ("run desk --cards withdrawals.csv --cards cards.csv --now 2027-01-07T06:00", "--cards"),
      ("{first_run} --cards=withdrawals.csv", "--cards"),
      ("{first_run} --breaks breaks.csv", "--breaks"),
      ("{log_run} --aired aired.csv", "--aired"),
      ("{log_run} --now 2027-01-07T10:00", "--now"),
      ("{log_run} --issue-until 2027-01-08T00:00 --issue-until 2027-01-09T00:00", "--issue-until"),
      ("{status} --now 2027-01-07T10:00", "--now"),
    )
    refused = run_command(command)
    expect refused.exit_code == 2 and refused.stdout == ""
    expect refused.stderr.contains("{option} was given twice")
    expect (read_file("desk/desk.json"), read_file(thursday)) == before
  })
}

test "a no under another child's number is pointed out, as is the card still used" with scenarios {
  with_desk(() => {
    _ = run_command(first_run)
    write_file("cards.csv", "card,first_name,surname,born,permission\n3,Mia,Jones,2022-01-07,no")
    expect run_command(first_run) == CommandResult {
      exit_code: 1,
      stdout: """
        Card 3 isn't used: no permission is recorded.
        Card 3 has to be checked: its number belongs to another child's card.
        Card 3 has a line without permission, but card 1 is still used for the child that it names.
        Revised scripts/2027-01-07_0800.txt
        0 cards are waiting for a place.

        """,
    }

    expect greetings_at("07_0800") == ["Happy birthday to Mia and Leo, who are both 5 today!"]
  })
}

test "a script stays as it aired until its log, so a sibling isn't greeted again" with scenarios {
  with_desk(() => {
    _ = run_command(first_run)
    as_aired = read_file(thursday)
    write_file("cards.csv", "card,first_name,surname,born,permission\n2,,,,withdrawn")
    expect run_command("run desk --cards cards.csv --now 2027-01-07T08:00") == CommandResult {
      stdout: """
        Card 2 isn't used: permission for this birthday was withdrawn.
        The break at 2027-01-07 08:00 needs its log.
        0 cards are waiting for a place.

        """,
    }

    expect read_file(thursday) == as_aired
    _ = run_command(log_run)
    expect read_file(thursday) is none and read_file(friday)?.contains("Mia") == false
  })
}

test "whatever follows a break's start, only its log touches its script" with scenarios {
  with_desk(() => {
    _ = send_cards(cards, "2027-01-07 08:00,15\n2027-01-07 08:30,0")
    empty_page = "desk/scripts/2027-01-07_0830.txt"
    before = (read_file(thursday), read_file(empty_page))
    expect before.0 is not none and before.1 is not none
    (line, length) = each(
      ("", 15),
      ("", 5),
      ("3,,,,,no,", 15),
      ("3,Ada,Okafor,2022-01-07,,yes,Love from Mum", 15),
      ("5,Tom,Mia,2020-06-01,F1,no,", 15),
    )
    if each(false, true) { write_file("desk/unreported", "") }
    write_file("cards.csv", "{cards}\n{line}")
    write_file("breaks.csv", "break,seconds\n2027-01-07 08:00,{length}\n2027-01-07 08:30,{length}")
    later = run_command("run desk --cards cards.csv --breaks breaks.csv --now 2027-01-07T08:30")
    expect later.exit_code != 2 and not later.stdout.contains("scripts/")
    expect (read_file(thursday), read_file(empty_page)) == before

    write_file("aired.csv", "break,aired\n2027-01-07 08:00,1\n2027-01-07 08:30,none")
    _ = run_command(log_run)
    expect read_file(thursday) is none and read_file(empty_page) is none
  })
}

test "a started break's missing script is written, and never as a revision" with scenarios {
  with_desk(() => {
    _ = run_command(first_run)
    as_aired = read_file(thursday)
    remove_file(thursday)
    if each(false, true) { write_file("desk/unreported", "") }
    expect run_command("run desk --now 2027-01-07T09:00").stdout
      .starts_with("Wrote scripts/2027-01-07_0800.txt\n")
    expect read_file(thursday) == as_aired
  })
}

test "wherever a run is cut short, a script is kept until its log is saved" with scenarios {
  set_time_limit(120s)
  with_desk(() => {
    _ = run_command(first_run)
    as_aired = read_file(thursday)
    simulate(() => { _ = run_command(log_run) })
    expect read_file(thursday) == as_aired or run_command(status).stdout.contains("aired at")
  })
}

// Sends these lines as the day's cards, at this time on Thursday.
fn send_at(clock: Str, lines: Str) -> CommandResult {
  write_file("cards.csv", "card,first_name,surname,born,permission,family,town,message\n{lines}")
  run_command("run desk --cards cards.csv --breaks breaks.csv --now 2027-01-07T{clock}")
}

test "a morning of placeholders, spellings, withdrawals and wrong numbers" with scenarios {
  with_desk(() => {
    write_file("breaks.csv", "break,seconds\n2027-01-07 08:25,90\n2027-01-08 08:25,30")
    first_cards = """
      1,Mia,Jones,2022-01-07,yes,tbc,tbc,
      2,Ada,Okafor,2023-01-07,yes,TBC,,
      3,Leo,Chen,2020-01-07,yes,F1,,
      4,Ivy,Chen,2018-01-07,yes,F1,,
      5,Zoe,Novak,2021-01-07,withdrawn,F2,,
      6,Kit Marsh,N/A,2019-01-07,yes,,,
      7,Sam,Kelly,2019-01-07,yes,,,love from the kellies
      8,Uma,Müller,2020-01-07,yes,,,love from the muellers
      9,Tom,Fox,2021-01-07,yes,,,love from foxfamily
      10,Jin,Na,2022-01-07,yes,,,
      11,Noor,Aziz-Khan,2023-01-07,yes,F3,,
      """
    expect send_at("06:00", first_cards) == CommandResult {
      exit_code: 1,
      stdout: """
        Card 5 is withdrawn, but matches no card on file: check the name and date, or use its number.
        Card 6 was set aside: surname is missing, and is needed to spot repeats.
        Card 7 has a message that may reveal a surname, so the message is left out.
        Card 8 has a message that may reveal a surname, so the message is left out.
        Card 9 has a message that may reveal a surname, so the message is left out.
        Wrote scripts/2027-01-07_0825.txt
        Wrote scripts/2027-01-08_0825.txt
        0 cards are waiting for a place.

        """,
    }

    write_file("withdrawals.csv", "card,first_name,surname,born,permission\n1,,,,withdrawn")
    write_file("new.csv", "card,first_name,surname,born,permission\n20,Max,Lund,2021-01-07,yes")
    twice = run_command("run desk --cards withdrawals.csv --cards new.csv --now 2027-01-07T06:10")
    expect twice.exit_code == 2 and twice.stdout == "" and twice.stderr.contains("--cards")

    withdrawals = """
      12,Zoe,Novak-Hill,2021-01-07,yes,F2,,
      13,Noor,Aziz,2023-01-07,withdrawn,F3,,
      """
    expect send_at("06:20", withdrawals) == CommandResult {
      stdout: """
        Card 12 isn't used: permission for this birthday was withdrawn.
        Card 13 isn't used: permission for this birthday was withdrawn.
        Revised scripts/2027-01-07_0825.txt
        0 cards are waiting for a place.

        """,
    }

    refusals = """
      2,Mia,Jones,2022-01-07,no,,,
      14,Sam,Kelly,2019-01-07,no,,,
      """
    expect send_at("06:30", refusals) == CommandResult {
      exit_code: 1,
      stdout: """
        Card 2 isn't used: no permission is recorded.
        Card 2 has to be checked: its number belongs to another child's card.
        Card 14 isn't used: no permission is recorded.
        Card 2 has a line without permission, but card 1 is still used for the child that it names.
        Card 14 has a line without permission, but card 7 is still used for the child that it names.
        Revised scripts/2027-01-07_0825.txt
        0 cards are waiting for a place.

        """,
    }

    expect send_at("09:00", "3,,,,withdrawn,,,") == CommandResult {
      stdout: """
        Card 3 isn't used: permission for this birthday was withdrawn.
        The break at 2027-01-07 08:25 needs its log.
        0 cards are waiting for a place.

        """,
    }

    write_file("aired.csv", "break,aired\n2027-01-07 08:25,1 3 4 5 6 7")
    expect run_command("run desk --aired aired.csv --now 2027-01-07T09:10") == CommandResult {
      stdout: """
        0 cards are waiting for a place.

        """,
    }

    expect run_command("status desk --now 2027-01-07T09:15") == CommandResult {
      stdout: """
        Card  Child  Birthday    Status
           1  Mia    2027-01-07  aired at 2027-01-07 08:25
           2                     no permission
           3                     withdrawn
           4  Ivy    2027-01-07  aired at 2027-01-07 08:25
           5                     withdrawn
           7  Sam    2027-01-07  aired at 2027-01-07 08:25
           8  Uma    2027-01-07  aired at 2027-01-07 08:25
           9  Tom    2027-01-07  aired at 2027-01-07 08:25
          10  Jin    2027-01-07  aired at 2027-01-07 08:25
          11                     withdrawn
          12                     withdrawn
          13                     withdrawn
        0 cards are waiting for a place.

        """,
    }
  })
}
