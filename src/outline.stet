// Lays out a crossing as a tree, with one entry on each line.
//
// A chain of encouragement can be hundreds long, so the follower with the most rows behind it
// carries on straight below, and only the others branch off. That keeps the tree a few columns
// wide.
import ./entry { AnimalId }
import ./story { Crossing, Link, LinkId }

// `lines` is what's drawn to the left of the animal. `reach` counts the other animals that
// followed from it, each once.
pub data Row { link: LinkId, lines: Text, reach: Size }

pub fn rows(links: [Link], crossing: Crossing) -> List<Row> {
  var rows_behind: List<Size> = List.filled(links.size, 0)
  for id in reverse crossing.members {
    if links[id].tipped_by is some(tipper) { rows_behind[tipper] += rows_behind[id] + 1 }
  }

  reaches = count_reaches(links, crossing)
  var outline = List<Row>()
  for id in crossing.members {
    if links[id].tipped_by is none {
      add_chain(edit outline, links, rows_behind, reaches, id, "", "")
    }
  }

  outline
}

// Each link hands the animals behind it to its tipper. The smaller set is always added to the
// larger, so a long chain doesn't copy the herd at every link.
fn count_reaches(links: [Link], crossing: Crossing) -> List<Size> {
  claim every herd_size: Size {
    if every link in links { link.entry.id < herd_size } {
      every reach in result { reach < herd_size }
    }
  }

  var reaches: List<Size> = List.filled(links.size, 0)
  var behind = List.filled(links.size, Set<AnimalId>())
  for id in reverse crossing.members {
    invariant every herd_size: Size {
      if every link in links { link.entry.id < herd_size } {
        (every reach in reaches { reach < herd_size }) and every animals in behind {
          every other in animals { other < herd_size }
        }
      }
    }

    var animals = replace(edit behind[id], Set())
    animals.add(links[id].entry.id)
    prove every herd_size: Size {
      if every link in links { link.entry.id < herd_size } { animals.size <= herd_size }
    } by {
      entry.fit_the_herd(animals, herd_size)
    }

    reaches[id] = animals.size - 1
    tipper = links[id].tipped_by else continue
    if animals.size > behind[tipper].size { swap(edit animals, edit behind[tipper]) }
    behind[tipper].add_all(animals)
  }

  reaches
}

fn add_chain(
  edit outline: List<Row>,
  links: [Link],
  rows_behind: [Size],
  reaches: [Size],
  first: LinkId,
  first_lines: Str,
  indent: Str,
) {
  var id = first
  loop {
    outline.push(Row {
      link: id,
      lines: if id == first { first_lines } else { indent },
      reach: reaches[id],
    })

    heir = links[id].followers.max_by(follower => rows_behind[follower]) else return
    for follower in links[id].followers {
      if follower != heir {
        add_chain(edit outline, links, rows_behind, reaches, follower, "{indent}├─", "{indent}│ ")
      }
    }

    id = heir
  }
}
