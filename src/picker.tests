import ./catalog { Catalog }
import ./field { Patch }
import ./helpers { arcseconds, near, sample_arm, star_at, target_view }
import ./star { Star }

// The arm comes in from the south at first.
fn choose_among(
  stars: [Star],
  rotation: F64 = 0.0,
  limit: Size = 5,
  offsets: List<Offset> = [plane.origin],
  current: StarId? = none,
) -> Choice {
  demands = Demands {
    arm: sample_arm(),
    exposure: Exposure(sample_arm(), 0.0, rotation, 2000, offsets),
    faintest: 15_000,
    confusion: Confusion { radius: 5000, contrast: 2000 },
  }

  radius = 245_000 + demands.exposure.spread
  choose(
    Field.of(Patch { view: target_view(), radius, day: 0 }, Catalog(stars, 0), 5000),
    demands,
    limit,
    current,
  )
}

fn Choice.ids(self) -> List<Text> { @candidates.map(star => Text(star.id)) }

test "the brightest come first, and ties go by id whatever the catalog's order" {
  stars = [
    star_at("c", near(50.0, 0.0), 11.0),
    star_at("a", near(-50.0, 0.0), 12.0),
    star_at("b", near(90.0, 0.0), 11.0),
    star_at("d", near(0.0, -90.0), -1.0),
  ]
  expect choose_among(each(copy stars[..], stars.reversed())).ids() == ["d", "b", "c", "a"]
  expect choose_among(stars, limit: 2).ids() == ["d", "b"]
}

test "a tie goes by the id as text, even at the end of a full list" {
  ids = each(["10", "9", "B", "a"], ["a", "B", "9", "10"], ["9", "a", "10", "B"])
  stars = List.filled_by(4, i => star_at(ids[i], near(90.0, -20.0 * F64(i))))
  expect choose_among(stars, limit: 3).ids() == ["10", "9", "B"]
}

test "each kind of flaw rules a star out" {
  choice = choose_among([
    star_at("the target itself", near(0.0, 0.0), 5.0),
    star_at("behind the target", near(0.0, 100.0), 6.0),
    star_at("too near the pivot", near(0.0, -220.0), 7.0),
    star_at("double A", near(100.0, 0.0), 8.0),
    star_at("double B", near(102.0, 0.0), 9.0),
    star_at("at the limit", near(-100.0, 0.0), 15.0),
    star_at("past the limit", near(-150.0, 0.0), 15.001),
  ])
  expect choice.ids() == ["at the limit"]
  expect choice.flaws
    == [:shadows_target, :shadows_target, :out_of_reach, :crowded, :crowded, :too_faint]
}

test "a neighbor counts even if it's too faint to use, or outside the field" {
  expect choose_among([
    star_at("a", near(100.0, 0.0), 14.5),
    star_at("b", near(101.0, 0.0), 16.0),
  ]).flaws == [:crowded, :too_faint]
  expect choose_among([star_at("a", near(191.0, 143.0)), star_at("b", near(194.0, 145.0))]).flaws
    == [:crowded]
}

test "a star that's only behind the target in the middle of the exposure is ruled out" {
  stars = [star_at("a", near(70.0, 70.0))]
  expect choose_among(stars, rotation: each(0.0, 30.0, -90.0)).ids() == ["a"]
  expect choose_among(stars, rotation: 90.0).flaws == [:shadows_target]
}

test "an empty field has no candidates" {
  expect choose_among([]) == Choice { candidates: [], flaws: [], blocked: [0], kept: false }
}

test "a star has to be usable at every offset, and the origin only counts if it's listed" {
  stars = [star_at("behind", near(0.0, 100.0)), star_at("outside", near(260.0, 0.0))]
  expect choose_among(stars, offsets: [arcseconds(-60, 0)]).ids() == ["behind", "outside"]
  expect choose_among(stars, offsets: [arcseconds(-60, 0), plane.origin]).flaws
    == [:shadows_target, :out_of_reach]
}

test "a star that no offset brings into the field at the start isn't counted" {
  stars = [star_at("a", near(200.0, 0.0))]
  expect choose_among(stars, rotation: 180.0, offsets: [arcseconds(60, 0)]).flaws.is_empty()
}

test "a star is counted under the first reason that applies at any offset, in either order" {
  (shadowed, too_far) = (plane.origin, arcseconds(0, 120))
  offsets: List<Offset> = each([shadowed, too_far], [too_far, shadowed])
  expect choose_among([star_at("a", near(0.0, 100.0))], offsets: offsets).flaws == [:out_of_reach]
}

test "a star is blocked at each offset where it fails either way, unless it's too faint" {
  offsets: List<Offset> = [plane.origin, arcseconds(0, 120), arcseconds(-60, 0)]
  expect choose_among([star_at("a", near(0.0, 100.0))], offsets: offsets).blocked == [1, 1, 0]
  expect choose_among([star_at("a", near(0.0, 100.0), 16.0)], offsets: offsets).blocked == [0, 0, 0]
}

test "the current star comes first and only once, wherever it ranks and even in a tie" {
  ids: List<Text> = ["a", "b", "c", "d"]
  stars = List.filled_by(4, i => star_at(ids[i], near(90.0, -20.0 * F64(i)), F64(10 + i / 2)))
  (current, limit) = (ids[each(0..4)], each(1..6))
  choice = choose_among(stars, limit: limit, current: current)
  expect choice.kept and choice.ids()[0] == current
  expect choice.ids()[1..] == ids.filter(id => id != current).first_items(limit - 1)
}

test "a current star that isn't usable changes nothing, whether or not its turn comes" {
  stars = [
    star_at("brightest", near(-100.0, -50.0), 5.0),
    star_at("behind in mid-exposure", near(20.0, 100.0)),
    star_at("behind at one offset", near(93.0, 117.0)),
    star_at("outside at one offset", near(200.0, 0.0)),
    star_at("outside at both", near(250.0, 0.0)),
    star_at("too near the pivot", near(0.0, -220.0)),
    star_at("double A", near(100.0, 0.0)),
    star_at("double B", near(102.0, 0.0)),
    star_at("at the limit", near(-100.0, 0.0), 15.0),
    star_at("past the limit", near(-150.0, 0.0), 15.001),
  ]

  offsets: List<Offset> = [plane.origin, arcseconds(60, 0)]
  expect choose_among(stars, 30.0, 5, offsets).flaws == [
    :shadows_target,
    :shadows_target,
    :crowded,
    :crowded,
    :out_of_reach,
    :out_of_reach,
    :too_faint,
  ]

  (current, limit) = (stars[each(1, 2, 3, 4, 5, 6, 7, 9)].id, each(1..4))
  choice = choose_among(stars, 30.0, limit, offsets, current)
  expect not choice.kept and choice == choose_among(stars, 30.0, limit, offsets)
}
