// Reads a file of cards into entries, one for each line.
import ./cards { Form }
import ./sheet

pub data Entry { number: Int, permission: Permission, form: Form }

pub type Permission = yes | no | withdrawn | not_understood

pub fn read_entries(text: Str) -> List<Entry> {
  sheet.rows(text, ["card", "first_name", "surname", "born", "permission"]).map(row => Entry {
    number: row.cell("card").parse_digits(10) else fail row.mistake("card has to be a number"),
    permission: read_permission(row.cell("permission")),
    form: Form {
      first_name: row.cell("first_name"),
      surname: row.cell("surname"),
      born: row.cell("born"),
      family: row.cell("family"),
      town: row.cell("town"),
      message: row.cell("message"),
      other_names: row.cell("other_names"),
      is_checked: row.cell("checked").lower_ascii() == "yes",
    },
  })
}

fn read_permission(cell: Str) -> Permission {
  claim (result == :yes) == (cell.lower_ascii() == "yes")
  claim (result == :withdrawn) == (cell.lower_ascii() == "withdrawn")

  match cell.lower_ascii() {
    "yes" => :yes
    "no" | "" => :no
    "withdrawn" => :withdrawn
    _ => :not_understood
  }
}
