// Puts into words why someone is cleared, or isn't. It never sees the real night.
import ./cast { full_name, surname }
import ./evidence { Evidence }
import ./night { Person }
import ./reasons { Finding, answers_to_clear, suppose }

fn finding_words(finding: Finding) -> Text {
  match finding {
    :too_many_drops(spoon) => "{spoon.name} lost too many drops."
    :too_few_drops(spoon) => "{spoon.name} lost too few drops."
    :needs_teacup_twice(first, second) =>
      "needs the teacup before both {first.name} and {second.name}."
    :nobody_had_teacup => "nobody could have had the teacup."
    :fits_with_teacup(spoon) => "fits, with the teacup before {spoon.name}."
    :fits => "fits."
  }
}

pub fn explain(person: Person, evidence: Evidence) -> List<Text> {
  name = full_name(person)
  findings = suppose(person, evidence)
  clears = if findings.any(((_, finding)) => finding.is_fit()) { "doesn't clear" } else { "clears" }
  ["", "Suppose {name} were dead."]
    + findings.map(((gloved, finding)) => "  Gloves on {surname(gloved)}: {finding_words(finding)}")
    + ["The evidence {clears} {name}."]
}

fn row_label(answers: Size?) -> Text {
  match answers {
    some(0) => "Cleared from the start"
    some(number) => "Cleared by answer {number}"
    none => "Not cleared"
  }
}

pub fn list_cleared(evidence: Evidence) -> List<Text> {
  groups = Person.all.group_by(person => answers_to_clear(person, evidence))
  var lines: List<Text> = [""]
  for row in groups.entry_list().sorted_by(group => group.key else Int.max_value()) {
    lines.push("  {row_label(row.key)}: {row.value.map(person => "{surname(person)}").join(", ")}")
  }

  lines
}
