import random
import ./helpers { near, star_at, target_view }

const confusion = Confusion { radius: 5000, contrast: 2000 }

fn crowded_ids(stars: [Star], year: F64 = 2000.0) -> List<Text> {
  field = Field.of(
    Patch { view: target_view(), radius: 240_000, day: sky.day_of_epoch(year) },
    Catalog(stars, 0),
    5000,
  )
  field.stars.filter(star => field.is_crowded(star, confusion)).map(star => Text(star.id)).sorted()
}

test "a star isn't its own neighbor" {
  expect crowded_ids([star_at("a", near(9.0, 9.0))]).is_empty()
}

test "a neighbor confuses up to the radius, in any direction" {
  (east, north) = each((5.0, 0.0), (0.0, 5.0), (0.0, -5.0), (-3.0, 4.0), (0.0, 0.0))
  expect crowded_ids([star_at("a", near(0.0, 0.0)), star_at("b", near(east, north))]) == ["a", "b"]
  expect crowded_ids([star_at("a", near(0.0, 0.0)), star_at("b", near(3.0, 4.002))]).is_empty()
}

test "a neighbor that's faint enough doesn't confuse" {
  expect crowded_ids([star_at("a", near(0.0, 0.0)), star_at("b", near(1.0, 0.0), 12.0)]) == ["b"]
  expect crowded_ids([star_at("a", near(0.0, 0.0)), star_at("b", near(1.0, 0.0), 11.999)])
    == ["a", "b"]
}

test "a neighbor counts where it has drifted to" {
  stars = [star_at("a", near(0.0, 0.0)), star_at("b", View(0.0, -0.01), pmdec: 1000.0)]
  expect crowded_ids(stars, 2000.0).is_empty()
  expect crowded_ids(stars, 2036.0) == ["a", "b"]
  expect crowded_ids(stars, 2050.0).is_empty()
}

test "the strips find the neighbors that a scan does, whatever their height" (seed: u32) {
  var rng = random.new(seed), stars = List<Star>()
  for i in 0..40 {
    (east, north) = (F64(rng.below(60) - 30), F64(rng.below(60) - 30))
    stars.push(star_at("{i}", near(east, north), F64(8 + rng.below(6))))
  }

  field = Field.of(
    Patch { view: target_view(), radius: 240_000, day: 0 },
    Catalog(stars, 0),
    each(700, 5000, 3_600_000),
  )
  for star in field.stars {
    expect field.is_crowded(star, confusion)
      == field.stars.any(other => confusion.confuses(star, other))
  }
}

test "the fastest star is seen after the longest time, though it has risen off the sphere" {
  star = star_at("a", View(359.4, -0.6), pmra: 15_000.0, pmdec: 15_000.0)
  (ra, dec) = star.place_after(55_153).coordinates()
  field =
    Field.of(Patch { view: View(ra, dec), radius: 10, day: 36_890 }, Catalog([star], -18_263), 0)
  expect field.stars.map(seen => seen.projection) == [Projection { east: 0, north: 0 }]
}

type Nudge = F64 where -1.4 <= it <= 1.4

// The proofs stop at the cone, so this checks that the cone is wide enough and in the right place.
test "a star at the very edge is seen, anywhere on the sky and on any day" (
  ra: sky.RightAscension,
  east: sky.ProperMotion,
  north: sky.ProperMotion,
  day: Day,
  nudge: (Nudge, Nudge),
) {
  star =
    star_at("a", View(ra, each(-90.0, -89.0, -30.0, 0.0, 61.0, 90.0)), pmra: east, pmdec: north)
  epoch: Day = each(-18_263, 36_890)
  place = star.place_after(day - epoch)
  (star_ra, star_dec) = place.coordinates()
  view = View((star_ra + nudge.0).floor_mod(360.0), (star_dec + nudge.1).clamp(-90.0, 90.0))
  projection = view.project(place)
  radius = (projection.east * projection.east + projection.north * projection.north).isqrt()
  expect Field.of(Patch { view, radius, day }, Catalog([star], epoch), 0).stars.size == 1
}
