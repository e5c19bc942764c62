import ./samples { sign }

fn ban(
  id: Str,
  from: Distance,
  to: Distance,
  take except_permits: List<Text> = [],
) -> Frozen<Sign> {
  Frozen.of(Sign { ..sign(id, 1, :no_parking), span: Span { from, to }, except_permits })
}

fn zone(name: Str, from: Distance, to: Distance) -> ZonePart {
  ZonePart { name, span: Span { from, to } }
}

// Each stretch is shown as its two ends, its signs and then its zones.
fn cut(take signs: List<Frozen<Sign>>, take zones: List<ZonePart> = []) -> List<Text> {
  curb = Curb { name: "Elm", span: Span { from: 0, to: 100 }, signs, zones }
  curb.stretches().map(stretch => {
    names = stretch.posting.signs.map(posted => posted.id) + stretch.posting.zones
    "{stretch.span.from}-{stretch.span.to} {names.join("")}"
  })
}

test "a curb with no signs is one stretch" { expect cut([]) == ["0.00-100.00 "] }

test "signs that overlap, touch or leave a gap" {
  expect cut([ban("a", 0, 40), ban("b", 20.5, 60), ban("c", 60, 70)])
    == ["0.00-20.50 a", "20.50-40.00 ab", "40.00-60.00 b", "60.00-70.00 c", "70.00-100.00 "]
}

test "a zone's edge is a cut only under a sign that excepts that zone" {
  zones = [zone("A", 0, 30), zone("A", 30, 50), zone("A", 10, 20), zone("B", 70, 80)]
  expect cut([ban("a", 0, 100, ["A"])], zones) == ["0.00-50.00 aA", "50.00-100.00 a"]
}
