// The mail that the server has sent.
import server/scenarios { Checkpoint, becomes_true, wait }

pub data Mail { subject: Text, body: Text }

// Leaves out the blank ones.
pub fn Mail.lines(self) -> List<Text> {
  @body.lines().filter(line => not line.is_blank()).map(line => Text(line))
}

// What the relay has taken for this person so far, oldest first. Every test reads mail through
// this.
pub fn inbox(name: Str, since: Checkpoint) -> List<Mail> {
  sent = since.outgoing_calls("MAIL {name.lower_ascii()}@example.com")
  sent.map(it => Mail { subject: it.header("subject"), body: it.body })
}

// Gives any mail time to go, and returns the first line of each.
pub fn first_lines(name: Str, since: Checkpoint) -> List<Text> {
  wait(20s)
  inbox(name, since).map(mail => Text(mail.body.lines()[0]))
}

// Returns the code in the newest mail to them, which starts with that or with a link that ends in
// it.
pub fn mailed_code(name: Str, since: Checkpoint) -> Text {
  expect becomes_true(20s, () => not inbox(name, since).is_empty())
  line = (inbox(name, since).last() else never).lines()[0]
  Text(line.cut('#').1 else line)
}
