// The frame of an `ok` reply, which is any number of indented lines and then a summary.
import unicode

// Whether a reply begins as an `ok` one does, and so can't be taken for an error.
pub spec fn is_ok_reply(text: Str) -> Bool { text.starts_with("  ") or text.starts_with("ok ") }

// Details are indented, so that a name in one can't be taken for the end of the reply.
pub fn reply(summary: Str, details: [Text] = []) -> Text {
  claim is_ok_reply(result)

  details.map(line => "  {line}\n").join("") + "ok {summary}"
}

pub fn columns(rows: [List<Text>], alignments: [unicode.Align] = []) -> List<Text> {
  unicode.format_table(rows, alignments).lines().map(line => Text(line))
}
