// Why the changes don't depend on the order of their lines.
part of timetable

pub spec fn Request.unnumbered(self) -> Request { Request { ..self, line: 0 } }

// This is only right for a request that's accepted.
fn part_of(subject: Subject, wirings: [Wiring]) -> Part {
  claim never panics
  claim terminates

  match subject {
    :square(column, row) => :lamp(square_center(column, row))
    :ends(name, from, to) => {
      index = wiring_called(wirings, name)
      if wirings.get(index) is some(wiring)
          and source_named(wiring, from) is some(source)
          and target_named(wiring, to) is some(target) {
        :links(index, source, target)
      } else {
        :lamp(square_center(0, 0))
      }
    }
  }
}

spec fn change_of(request: Request, wirings: [Wiring]) -> Change {
  Request { after, subject, is_on, .. } = request
  Change { after, act: :switch(part_of(subject, wirings), is_on), name: name_of(subject) }
}

spec fn changes_of(requests: [Request], wirings: [Wiring]) -> [Change] {
  requests.map(each => change_of(each, wirings))
}

spec fn comes_before(a: Change, b: Change) -> Bool {
  (a.after, a.verb(), a.name[..]) < (b.after, b.verb(), b.name[..])
}

// Whether these are the requests' changes, in an order that has no ties.
pub spec fn are_arranged(changes: [Change], requests: [Request], wirings: [Wiring]) -> Bool {
  is_permutation(changes, changes_of(requests, wirings))
    and every i in 1..changes.size { comes_before(changes[i - 1], changes[i]) }
}

pub proof fn arrangements_agree(
  a: [Request],
  b: [Request],
  first: [Change],
  second: [Change],
  wirings: [Wiring],
) {
  require are_arranged(first, a, wirings), are_arranged(second, b, wirings)
  require is_permutation(a.map(each => each.unnumbered()), b.map(each => each.unnumbered()))
  claim first == second

  (plain_a, plain_b) = (a.map(each => each.unnumbered()), b.map(each => each.unnumbered()))
  prove changes_of(plain_a, wirings) == changes_of(a, wirings)
    and changes_of(plain_b, wirings) == changes_of(b, wirings)
  permutation_sorted(first, second, (x, y) => comes_before(x, y))
}
