import server/scenarios { CommandResult, run_command, write_file }
import /src/main { greetings_at, with_desk }

test "towns are read, corrected, and left out for time or once they differ" with scenarios {
  with_desk(() => {
    with_towns = """
      card,first_name,surname,born,permission,family,town
      1,Mia,Jones,2022-01-07,yes,,Newcastle upon Tyne
      2,Ada,Okafor,2023-01-07,yes,,N/A
      3,Sam,Patel,2021-01-07,yes,,Milton Keynes
      4,Zoe,Novak,2019-01-08,yes,,LS1 4AP
      5,Leo,Chen,2022-01-08,yes,F1,Stoke-on-Trent
      6,Ivy,Chen,2022-01-08,yes,F1,stoke-on-trent
      7,Kit,Nowicki,2020-01-08,yes,,York
      """
    write_file("cards.csv", with_towns)
    write_file(
      "breaks.csv",
      """
        break,seconds
        2027-01-07 08:00,10
        2027-01-07 16:00,10
        2027-01-08 08:00,16
        2027-01-08 16:00,10
        """,
    )
    expect run_command("run desk --cards cards.csv --breaks breaks.csv --now 2027-01-07T06:00")
      == CommandResult {
        stdout: """
          Card 4 has a town that can't be used, so the town is left out.
          Wrote scripts/2027-01-07_0800.txt
          Wrote scripts/2027-01-07_1600.txt
          Wrote scripts/2027-01-08_0800.txt
          Wrote scripts/2027-01-08_1600.txt
          0 cards are waiting for a place.

          """,
      }

    adas_page: List<Text> = [
      "Happy birthday to Ada, who is 4 today!",
      "Happy birthday to Sam, who is 6 today!",
    ]
    zoe = "Happy birthday to Zoe, who is 8 today!"
    expect greetings_at("07_0800")
      == ["Happy birthday to Mia from Newcastle upon Tyne, who is 5 today!"]
    expect greetings_at("07_1600") == adas_page
    expect greetings_at("08_0800")
      == [zoe, "Happy birthday to Leo and Ivy from Stoke-on-Trent, who are both 5 today!"]
    expect greetings_at("08_1600") == ["Happy birthday to Kit from York, who is 7 today!"]

    standings = """
      Card  Child  Birthday    Status
         1  Mia    2027-01-07  scripted as #1 at 2027-01-07 08:00
         2  Ada    2027-01-07  scripted as #1 at 2027-01-07 16:00
         3  Sam    2027-01-07  scripted as #2 at 2027-01-07 16:00
         4  Zoe    2027-01-08  scripted as #1 at 2027-01-08 08:00
         5  Leo    2027-01-08  scripted as #2 at 2027-01-08 08:00
         6  Ivy    2027-01-08  scripted as #2 at 2027-01-08 08:00
         7  Kit    2027-01-08  scripted as #1 at 2027-01-08 16:00
      0 cards are waiting for a place.

      """
    expect run_command("status desk --now 2027-01-07T06:05") == CommandResult { stdout: standings }

    correction_and_repeat = """
      card,first_name,surname,born,permission,family,town
      7,Kit,Nowicki,2020-01-08,yes,,Leeds
      8,Mia,Jones,2022-01-07,yes,,Gateshead
      """
    write_file("cards.csv", correction_and_repeat)
    expect run_command("run desk --cards cards.csv --now 2027-01-07T06:10") == CommandResult {
      stdout: """
        Card 8 repeats card 1, so only one of them is read.
        Revised scripts/2027-01-08_1600.txt
        0 cards are waiting for a place.

        """,
    }

    expect greetings_at("08_1600") == ["Happy birthday to Kit from Leeds, who is 7 today!"]

    late_town = """
      card,first_name,surname,born,permission,family,town
      2,Ada,Okafor,2023-01-07,yes,,Bishop's Stortford
      """
    write_file("cards.csv", late_town)
    write_file("breaks.csv", "break,seconds\n2027-01-07 08:00,5")
    expect run_command("run desk --cards cards.csv --breaks breaks.csv --now 2027-01-07T06:20")
      == CommandResult {
        stdout: """
          Revised scripts/2027-01-07_0800.txt
          0 cards are waiting for a place.

          """,
      }

    expect greetings_at("07_0800") == ["Happy birthday to Mia, who is 5 today!"]
    expect greetings_at("07_1600") == adas_page

    other_town = """
      card,first_name,surname,born,permission,family,town
      6,Ivy,Chen,2022-01-08,yes,F1,Crewe
      """
    write_file("cards.csv", other_town)
    expect run_command("run desk --cards cards.csv --now 2027-01-07T06:30") == CommandResult {
      stdout: """
        Revised scripts/2027-01-08_0800.txt
        0 cards are waiting for a place.

        """,
    }

    expect greetings_at("08_0800") == [zoe, "Happy birthday to Leo and Ivy, who are both 5 today!"]
    expect run_command("status desk --now 2027-01-07T06:35") == CommandResult {
      stdout: standings.replace("0 cards", "   8  Mia    2027-01-07  repeats card 1\n0 cards"),
    }
  })
}
