// Lays out a crossing as a tree, with one animal on each line.
//
// A chain of encouragement can be hundreds long, so the follower with the most behind it carries on
// straight below, and only the others branch off. That keeps the tree a few columns wide.
import ./story { Crossing, Link, LinkId }

// `lines` is what's drawn to the left of the animal. `reach` counts all who followed from it.
pub data Row { link: LinkId, lines: Text, reach: Size }

pub fn rows(links: [Link], crossing: Crossing) -> List<Row> {
  var reaches: List<Size> = List.filled(links.size, 0)
  for id in reverse crossing.members {
    if links[id].tipped_by is some(tipper) { reaches[tipper] += reaches[id] + 1 }
  }

  var outline = List<Row>()
  for id in crossing.members {
    if links[id].tipped_by is none { add_chain(edit outline, links, reaches, id, "", "") }
  }

  outline
}

fn add_chain(
  edit outline: List<Row>,
  links: [Link],
  reaches: [Size],
  first: LinkId,
  first_lines: Str,
  indent: Str,
) {
  var id = first
  loop {
    outline.push(Row {
      link: id,
      lines: if id == first { first_lines } else { indent },
      reach: reaches[id],
    })

    heir = links[id].followers.max_by(follower => reaches[follower]) else return
    for follower in links[id].followers {
      if follower != heir {
        add_chain(edit outline, links, reaches, follower, "{indent}├─", "{indent}│ ")
      }
    }

    id = heir
  }
}
