// Works out a song's sections from its headings.
import ./cues { Cue }

// A heading, and where it stands.
pub data Placed { cue: Cue, line: Int, bars_before: Size }

data Section { name: Text, line: Int }

pub type Form {
  sections: List<Section> = [],
  pub readonly shaping_lines: Set<Int> = Set(),  // Without any of these, the form would change.
}

pub fn Form.new() -> Form { Form {} }

pub fn arrange(placed: [Placed], bar_count: Size) -> Form {
  var made = Form {}
  for at, each in placed {
    :heading(heading) = each.cue
    if each.bars_before < (placed.get(at + 1)?.bars_before else bar_count) {
      made.sections.push(Section { name: heading.name, line: each.line })
      made.shaping_lines.add(each.line)
    }
  }

  made
}

// What `--only form` prints.
pub fn Form.text(self) -> Text {
  @sections.map(section => "line {section.line}: {section.name} x1\n").join("")
}
