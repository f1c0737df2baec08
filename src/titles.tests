import ./helpers { findings_in }

fn findings_with(schedule: Str) -> Text { findings_in(["1.1 Pay the Late Fee.\n\n{schedule}"]) }

const statements: List<Text> = [
  "Late Fee means money.",
  "LATE FEES means money.",
  `"Late Fee" means money.`,
  `In this Schedule, "Late Fee" means money.`,
]

const other_openings: List<Text> = [
  `(a) "Late Fee" means money.`,
  `1. "Late Fee" means money.`,
  "- Late Fee: money.",
  "Late Fee: money.",
  "Late Fee\tmoney.",
  "In this Schedule:\nLate Fee means money.",
]

test "a glossary's title reads the same under its label as beside it" {
  title = each("Definitions", "GLOSSARY", "Defined terms", "glossary of terms", "Interpretation")
  (above, colon, below) = (each("\n", "\n\n"), each("", ":"), each("\n", "\n\n"))
  for text in statements + other_openings {
    expect findings_with("Schedule 1{above}{title}{colon}{below}{text}")
      == findings_with("{above}Schedule 1 - {title}{below}{text}")
  }
}

test "no other title swallows the definition below it" {
  for text in statements {
    expect findings_with("Schedule 1\nService levels\n{text}")
      == findings_with("\nSchedule 1 - Service levels\n{text}")
  }
}

test "nor is a glossary's title text under a schedule that has another" {
  title = each("Definitions:", "Defined terms")
  for text in statements + other_openings {
    expect findings_with("Schedule 1 - Support\n{title}\n{text}")
      == findings_with("Schedule 1 - Support\n## Definitions\n{text}")
  }
}
