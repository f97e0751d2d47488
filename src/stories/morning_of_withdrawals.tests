import server/scenarios { CommandResult, run_command, write_file }
import /src/main { with_desk }

// Sends these lines as the day's cards, at this time on Thursday.
fn send_at(clock: Str, lines: Str) -> CommandResult {
  write_file("cards.csv", "card,first_name,surname,born,permission,family,town,message\n{lines}")
  run_command("run desk --cards cards.csv --breaks breaks.csv --now 2027-01-07T{clock}")
}

test "a morning of placeholders, spellings, withdrawals and wrong numbers" with scenarios {
  with_desk(() => {
    write_file("breaks.csv", "break,seconds\n2027-01-07 08:25,90\n2027-01-08 08:25,30")
    first_cards = """
      1,Mia,Jones,2022-01-07,yes,tbc,tbc,
      2,Ada,Okafor,2023-01-07,yes,TBC,,
      3,Leo,Chen,2020-01-07,yes,F1,,
      4,Ivy,Chen,2018-01-07,yes,F1,,
      5,Zoe,Novak,2021-01-07,withdrawn,F2,,
      6,Kit Marsh,N/A,2019-01-07,yes,,,
      7,Sam,Kelly,2019-01-07,yes,,,love from the kellies
      8,Uma,Müller,2020-01-07,yes,,,love from the muellers
      9,Tom,Fox,2021-01-07,yes,,,love from foxfamily
      10,Jin,Na,2022-01-07,yes,,,
      11,Noor,Aziz-Khan,2023-01-07,yes,F3,,
      """
    expect send_at("06:00", first_cards) == CommandResult {
      exit_code: 1,
      stdout: """
        Card 5 is withdrawn, but matches no card on file: check the name and date, or use its number.
        Card 6 was set aside: surname is missing, and is needed to spot repeats.
        Card 7 has a message that may reveal a surname, so the message is left out.
        Card 8 has a message that may reveal a surname, so the message is left out.
        Card 9 has a message that may reveal a surname, so the message is left out.
        Wrote scripts/2027-01-07_0825.txt
        Wrote scripts/2027-01-08_0825.txt
        0 cards are waiting for a place.

        """,
    }

    write_file("withdrawals.csv", "card,first_name,surname,born,permission\n1,,,,withdrawn")
    write_file("new.csv", "card,first_name,surname,born,permission\n20,Max,Lund,2021-01-07,yes")
    twice = run_command("run desk --cards withdrawals.csv --cards new.csv --now 2027-01-07T06:10")
    expect twice.exit_code == 2 and twice.stdout == "" and twice.stderr.contains("--cards")

    withdrawals = """
      12,Zoe,Novak-Hill,2021-01-07,yes,F2,,
      13,Noor,Aziz,2023-01-07,withdrawn,F3,,
      """
    expect send_at("06:20", withdrawals) == CommandResult {
      stdout: """
        Card 12 isn't used: permission for this birthday was withdrawn.
        Card 13 isn't used: permission for this birthday was withdrawn.
        Revised scripts/2027-01-07_0825.txt
        0 cards are waiting for a place.

        """,
    }

    refusals = """
      2,Mia,Jones,2022-01-07,no,,,
      14,Sam,Kelly,2019-01-07,no,,,
      """
    expect send_at("06:30", refusals) == CommandResult {
      exit_code: 1,
      stdout: """
        Card 2 isn't used: no permission is recorded.
        Card 2 has to be checked: its number belongs to another child's card.
        Card 14 isn't used: no permission is recorded.
        Card 2 has a line without permission, but card 1 is still used for the child that it names.
        Card 14 has a line without permission, but card 7 is still used for the child that it names.
        Revised scripts/2027-01-07_0825.txt
        0 cards are waiting for a place.

        """,
    }

    expect send_at("09:00", "3,,,,withdrawn,,,") == CommandResult {
      stdout: """
        Card 3 isn't used: permission for this birthday was withdrawn.
        The break at 2027-01-07 08:25 needs its log.
        0 cards are waiting for a place.

        """,
    }

    write_file("aired.csv", "break,aired\n2027-01-07 08:25,1 3 4 5 6 7")
    expect run_command("run desk --aired aired.csv --now 2027-01-07T09:10") == CommandResult {
      stdout: """
        0 cards are waiting for a place.

        """,
    }

    expect run_command("status desk --now 2027-01-07T09:15") == CommandResult {
      stdout: """
        Card  Child  Birthday    Status
           1  Mia    2027-01-07  aired at 2027-01-07 08:25
           2                     no permission
           3                     withdrawn
           4  Ivy    2027-01-07  aired at 2027-01-07 08:25
           5                     withdrawn
           7  Sam    2027-01-07  aired at 2027-01-07 08:25
           8  Uma    2027-01-07  aired at 2027-01-07 08:25
           9  Tom    2027-01-07  aired at 2027-01-07 08:25
          10  Jin    2027-01-07  aired at 2027-01-07 08:25
          11                     withdrawn
          12                     withdrawn
          13                     withdrawn
        0 cards are waiting for a place.

        """,
    }
  })
}
