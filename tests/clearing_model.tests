// A model of the rules in README.md and NOTES.md on which links a cleared row may be left with.
import quarantine { ClearFault, Reference, required }

pub type Link = Reference<Int>

// The one key that leads nowhere.
pub const missing = 9

fn same_link(a: Link, b: Link) -> Bool { a.field == b.field and a.target == b.target }

fn targets_in(links: [Link], field: Text) -> Set<Int> {
  Set.of(links.filter(link => link.field == field).map(link => link.target))
}

pub fn expected_fault(before: [Link], after: [Link]) -> ClearFault? {
  if after.first_where(link => link.target == missing) is some(link) {
    return :left_dangling(link.field)
  }

  sound = before.filter(link => link.target != missing)
  var unmatched = copy after
  for link in sound {
    at = unmatched.find_where(other => same_link(link, other))
      else return :dropped_sound_link(link.field)

    _ = unmatched.remove(at)
  }

  moved = before
    .filter(link => link.target == missing)
    .filter_map(link => link.stand_in.map(key => required(link.field, key)))

  for link in moved {
    if not targets_in(sound + moved, link.field).has_all(targets_in(after, link.field)) {
      return :moved_to_wrong_key(link.field)
    }
  }

  for link in moved {
    if not targets_in(after, link.field).has(link.target) { return :dropped_moved_link(link.field) }
  }

  none
}
