// Why the changes don't depend on the order of their lines.
part of timetable

// This is only right for a request that's accepted.
fn act_of(wish: Wish, wirings: [Wiring], starts: [Start]) -> Act {
  claim never panics
  claim terminates

  match wish {
    :lamp(column, row, is_on) => :switch(:lamp(square_center(column, row)), is_on)
    :links(name, from, to, is_on) => {
      index = wiring_called(wirings, name)
      if wirings.get(index) is some(wiring)
          and source_named(wiring, from) is some(source)
          and target_named(wiring, to) is some(target) {
        :switch(:links(index, source, target), is_on)
      } else {
        :switch(:lamp(square_center(0, 0)), is_on)
      }
    }
    :put(name, column, row, facing) => :put(Put {
      id: tortoise_called(starts, name),
      at: square_center(column, row),
      heading: heading_of(facing),
    })
  }
}

spec fn change_of(request: Request, wirings: [Wiring], starts: [Start]) -> Change {
  Request { after, wish, .. } = request
  Change { after, act: act_of(wish, wirings, starts), name: name_of(wish) }
}

spec fn changes_of(requests: [Request], wirings: [Wiring], starts: [Start]) -> [Change] {
  requests.map(each => change_of(each, wirings, starts))
}

spec fn comes_before(a: Change, b: Change) -> Bool {
  (a.after, a.verb(), a.name[..]) < (b.after, b.verb(), b.name[..])
}

// Whether these are the requests' changes, in an order that has no ties.
pub spec fn are_arranged(
  changes: [Change],
  requests: [Request],
  wirings: [Wiring],
  starts: [Start],
) -> Bool {
  is_permutation(changes, changes_of(requests, wirings, starts))
    and every i in 1..changes.size { comes_before(changes[i - 1], changes[i]) }
}

pub proof fn arrangements_agree(
  a: [Request],
  b: [Request],
  first: [Change],
  second: [Change],
  wirings: [Wiring],
  starts: [Start],
) {
  require are_arranged(first, a, wirings, starts), are_arranged(second, b, wirings, starts)
  require is_permutation(a.map(each => each.unnumbered()), b.map(each => each.unnumbered()))
  claim first == second

  (plain_a, plain_b) = (a.map(each => each.unnumbered()), b.map(each => each.unnumbered()))
  prove changes_of(plain_a, wirings, starts) == changes_of(a, wirings, starts)
    and changes_of(plain_b, wirings, starts) == changes_of(b, wirings, starts)
  permutation_sorted(first, second, (x, y) => comes_before(x, y))
}

// Whether a put is of the tortoise that it names, to an open square.
spec fn is_well_named(change: Change, arena: Arena, starts: [Start]) -> Bool {
  if change.act is :put(put) {
    put.id < starts.size and starts[put.id].name == change.name and arena.is_open_center(put.at)
  }
}

spec fn have_own_squares(changes: [Change]) -> Bool {
  every a in changes, b in changes {
    if a.after == b.after and a.act is :put(first) and b.act is :put(second) {
      first == second or first.at != second.at
    }
  }
}
