import ./addresses
import ./topics { Topic }

// Returns the cells that a program reads from a member's row.
fn cells(address: Str, take except: List<Text>) -> List<Text> {
  sign_up = Evidence {
    action: :sign_up,
    topic: "all",
    when: "",
    zone: "UTC",
    source: "shop",
    batch: "1",
    line: 2,
    uploaded_by: "mia",
    accepted_by: "rex",
    accepted_at: Moment.epoch(),
  }

  var sheet = csv.Writer.for_people(',')
  write_member(edit sheet, MemberReply { address, sign_up, overridden_opt_out: none, except })
  csv.rows(sheet.take_text(), ',')[0]
}

// How a cell begins decides whether it's marked for a spreadsheet, so this tries every way.
fn beginnings() -> List<Text> {
  signs = List.filled_by(128, code => Char(u8(code))) + "＝＋－＠−".char_list()
  signs.flat_map(sign => ["", "'", "''"].map(marks => "{marks}{sign}"))
}

test "a mailer reads each address as that same mailbox" (rest: Text) {
  for beginning in beginnings() {
    address = addresses.normalize("{beginning}{rest}@x.org") else continue
    cell = cells(address, [])[0]
    expect cell == address or cell == "<{address}>"
    if address[0].is_letter() or address[0].is_digit() { expect cell == address }
  }
}

test "a mailer reads each exception as that same topic" {
  for beginning in beginnings() {
    for rest in ["", "news", "1", "-1", ".-a"] {
      topic = Topic.of("{beginning}{rest}") else continue
      expect cells("ann@x.org", [topic, topic])[1] == "{topic} {topic}"
    }
  }
}
