// Where a card stands, and how the page shows that.

pub table Status | label: Str          | tone: Literal {
  open           | "Open"              | "primary"
  clean          | "Clean"             | "success"
  in_doubt       | "Proof withdrawn"   | "warning"
  troubled       | "Troubled"          | "danger"
  cleared        | "Trouble cleared"   | "quiet"
  repaired       | "Trouble withdrawn" | "quiet"
  scrubbed       | "Scrubbed"          | "quiet"
  withdrawn      | "Withdrawn"         | "warning"
}
