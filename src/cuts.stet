// Cuts and joins links. `cuts` has a list for each wiring, which says whether each link is cut.
import ./changes { Change, Part, links_like, obeys }
import ./wiring { Link, Wiring }

pub fn switch_links(edit cuts: [List<Bool>], wirings: [Wiring], due: [Change]) {
  proved require fits(cuts, wirings)
  claim fits(cuts, wirings) and are_switched(cuts, old cuts, wirings, due)

  for change in due {
    if change.act is :switch(part, is_on) and part is :links(wiring, _, _) {
      switch_in(edit cuts[wiring], wiring, wirings[wiring].links, part, is_on)
    }
  }
}

fn switch_in(edit cut: [Bool], wiring: Size, links: [Link], part: Part, is_on: Bool) {
  proved require cut.size == links.size
  claim every index, link in links {
    cut[index] == if links_like(wiring, link) == part { not is_on } else { (old cut)[index] }
  }

  for index, link in links {
    if links_like(wiring, link) == part { cut[index] = not is_on }
  }
}

pub spec fn fits(cuts: [List<Bool>], wirings: [Wiring]) -> Bool {
  cuts.size == wirings.size
    and every index, wiring in wirings { cuts[index].size == wiring.links.size }
}

// Whether each link is as some changes left it, or else as it was before them.
pub spec fn are_switched(
  cuts: [List<Bool>],
  before: [List<Bool>],
  wirings: [Wiring],
  due: [Change],
) -> Bool {
  every wiring, each in wirings {
    every index, link in each.links {
      obeys(
        due,
        links_like(Size(wiring), link),
        not is_cut(before, wiring, index),
        not is_cut(cuts, wiring, index),
      )
    }
  }
}

pub spec fn is_cut(cuts: [List<Bool>], wiring: Int, link: Int) -> Bool {
  cuts.get(wiring) is some(of_wiring) and of_wiring.get(link) == true
}
