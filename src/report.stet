// Puts the program's findings into words.
import ./pairs { Conflict }
import ./safety { Access }

pub fn describe_conflicts(conflicts: [Conflict]) -> Text {
  var text = "{conflicts.size.with_noun("pair", "pairs")} of releases can't run together.\n"
  for conflict in conflicts {
    (first, second) = match conflict {
      :collision(one, other) => (writes(one), writes(other))
      :misread(reader, writer) => (reads(reader), writes(writer))
      :dropped(reader, release) => (reads(reader), "{release.title()} doesn't write it")
    }

    text.add("\n{first}\n  but {second}\n")
  }

  text
}

fn reads(access: Access) -> Text {
  "{access.release.title()} reads {access.field.description()}"
}

fn writes(access: Access) -> Text {
  "{access.release.title()} writes {access.field.description()}"
}
