import ../samples { dimensions, gap, named, steam_valve }

fn members_of(sheet: Sheet) -> List<List<Size>> {
  all_in(Analysis.new(sheet)).map(cluster => cluster.members.map(member => member.index).sorted())
}

test "gaps that share a priced dimension are in one cluster, and flagged gaps are in none" {
  expect members_of(steam_valve()) == [[0, 2, 3, 4, 5], [7]]
}

test "a shared dimension that can't change doesn't join two gaps" {
  shared = each("seal b c 1 0.1 0=1, 0 to 2", "spacer b c 1 0.1", "spacer b c 1 +0.2/0 0.02=1")
  sheet = Sheet {
    dimensions: dimensions(["stem a b 10 0.1, 9 to 11", shared, "cap c d 5 0.1 0.05=1"]),
    gaps: [gap("a", "c", 11, none), gap("b", "d", 6, none), gap("b", "c", 1, none)],
    bought_in: [named("seal")],
  }

  expect members_of(sheet) == [[0], [2]]
}

test "a dimension that subtracts sets the low end at its largest" {
  sheet = Sheet {
    dimensions: dimensions(["body a b 10 0.1, 9 to 12", "stem c b 9 0.1 0.1=2 +0.1/0=1 0=2"]),
    gaps: [gap("a", "c", 0.9, 1.5)],
  }

  [cluster] = all_in(Analysis.new(sheet)) else panic("there's one gap")
  (body, stem) = (cluster.members[0], cluster.members[1])
  expect cluster.ends.map(end => end.margin) == [-0.1, 0.3] and cluster.misfits == [[0]]
  expect (body.bottom_ends, body.top_ends, stem.bottom_ends, stem.top_ends) == ([0], [1], [1], [0])
  expect cluster.node_count == 2 and cluster.ends[1].span == body.slide.span
  expect (body.slide.shrinks, body.slide.grows) == (1, 2)
  expect stem.choices.map(choice => (choice.cost, choice.off_bottom, choice.off_top))
    == [(-1, 0.1, 0), (0, 0, 0), (0, 0.1, 0.1)]
}

test "nodes are numbered from 0, with one for all the faces that fixed sizes join" {
  sheet = Sheet {
    dimensions: dimensions([
      "stem a b 1 0, 0 to 2",
      "nut b c 1 0.1 0=1",
      "pin c d 1 0",
      "cap e d 1 0, 0 to 2",
    ]),
    gaps: [gap("a", "e", 3, none)],
  }

  [cluster] = all_in(Analysis.new(sheet)) else panic("there's one gap")
  spans = cluster.members.map(member => (member.slide.span.from, member.slide.span.to))
  expect cluster.node_count == 3 and spans == [(0, 1), (1, 1), (2, 1)]
}
