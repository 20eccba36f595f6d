// Compares what `split` makes of a cleared row with the rules in README.md and NOTES.md, for every
// small row and whatever links its `clear` may leave.
import quarantine { ClearFault, Record, Reference, optional, required }
import ./helpers { fault_of }

type Link = Reference<Int>

const existing: List<Int> = [1, 2, 3]
const missing = 9

fn same_link(a: Link, b: Link) -> Bool { a.field == b.field and a.target == b.target }

fn targets_in(links: [Link], field: Text) -> Set<Int> {
  Set.of(links.filter(link => link.field == field).map(link => link.target))
}

fn expected_fault(before: [Link], after: [Link]) -> ClearFault? {
  if after.first_where(link => link.target == missing) is some(link) {
    return :left_dangling(link.field)
  }

  sound = before.filter(link => link.target != missing)
  var unmatched = copy after
  for link in sound {
    at = unmatched.find_where(other => same_link(link, other))
      else return :dropped_sound_link(link.field)

    _ = unmatched.remove(at)
  }

  moved = before
    .filter(link => link.target == missing)
    .filter_map(link => link.stand_in.map(key => required(link.field, key)))

  for link in moved {
    if not targets_in(sound + moved, link.field).has_all(targets_in(after, link.field)) {
      return :moved_to_wrong_key(link.field)
    }
  }

  for link in moved {
    if not targets_in(after, link.field).has(link.target) { return :dropped_moved_link(link.field) }
  }

  none
}

// Every list of up to three links, each of which is one of the choices in either of two fields.
fn short_lists(choices: [Link]) -> List<List<Link>> {
  links = choices + choices.map(link => Reference { ..link, field: "b" })
  var lists: List<List<Link>> = [[]]
  for size in 0..3 {
    for list in lists.filter(list => list.size == size) {
      lists += links.map(link => list + [link])
    }
  }

  lists
}

test "a cleared row is accepted, or refused for the fault and field that the rules give" {
  set_time_limit(120s)
  befores = short_lists([
    required("a", 1, stand_in: 3),
    optional("a", 2),
    required("a", missing, stand_in: 2),
    required("a", missing, stand_in: 3),
    optional("a", missing),
  ])

  before = each(befores.filter(links => links.any(link => link.target == missing)))
  for after in short_lists((existing + [missing]).map(key => required("a", key))) {
    expect fault_of(before, after, existing) == expected_fault(before, after)
  }
}
