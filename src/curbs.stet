// Cuts a curb into stretches wherever its rules change.
import ./signs { Distance, Sign, Span }

// The part of a permit zone that lies along one curb.
pub data ZonePart { name: Text, span: Span }

pub data Curb { name: Text, span: Span, signs: List<Frozen<Sign>> = [], zones: List<ZonePart> = [] }

// What governs a place. `zones` are those that it lies in and that one of its signs excepts, since
// no other permit makes a difference there.
pub data Posting { signs: List<Frozen<Sign>>, zones: List<Text> }

pub data Stretch { span: Span, posting: Posting }

fn Curb.posting_at(self, point: Distance) -> Posting {
  claim every sign in result.signs { @signs.has(sign) }
  claim every sign in @signs { result.signs.has(sign) == sign.span.covers(point) }
  claim every name: Text {
    result.zones.has(name) == permit_counts(name, point, result.signs, @zones)
  }

  // Both lists have a fixed order, so that postings can be compared with ==.
  claim identical(result.signs, @signs.filter(sign => sign.span.covers(point)))
  claim result.zones.strictly_sorted((a, b) => a < b)

  signs = @signs.filter(sign => sign.span.covers(point))
  var zones = @zones
    .filter(zone => zone.span.covers(point))
    .map(zone => zone.name)
    .filter(name => signs.any(sign => sign.except_permits.has(name)))
    .sorted()
  zones.dedup()
  Posting { signs, zones }
}

// Returns the first end of `span` that's between `point` and `limit`, or else `limit`.
fn edge_before(span: Span, point: Distance, limit: Distance) -> Distance {
  if point < span.from < limit {
    span.from
  } else if point < span.to < limit {
    span.to
  } else {
    limit
  }
}

// Returns the next place after `point` at which a sign, a zone or the curb begins or ends.
fn Curb.next_edge(self, point: Distance) -> Distance {
  require point < @span.to

  claim point < result <= @span.to
  claim every sign in @signs { has_no_edge(sign.span, point, result) }
  claim every zone in @zones { has_no_edge(zone.span, point, result) }

  var next = @span.to
  for sign in @signs { next = edge_before(sign.span, point, next) }
  for zone in @zones { next = edge_before(zone.span, point, next) }
  next
}

pub fn Curb.stretches(self) -> List<Stretch> {
  // The stretches run from one end of the curb to the other, with no gap and no overlap.
  claim result.size > 0 and result[0].span.from == @span.from
  claim result[result.size - 1].span.to == @span.to
  claim every i in 1..result.size { result[i - 1].span.to == result[i].span.from }

  // A stretch has each sign that governs any of it, and that sign governs all of it.
  claim every stretch in result { has_its_signs(stretch, @signs) }

  // At every point of a stretch, its zones are the ones whose permits count there.
  claim every stretch in result { has_its_zones(stretch, @zones) }

  // The curb is cut only where a sign or a zone begins or ends to count.
  claim every i in 1..result.size { differ(result[i - 1].posting, result[i].posting) }

  var stretches = List<Stretch>(), from = @span.from
  while from < @span.to {
    invariant if stretches.last() is some(last) { last.posting == @posting_at(last.span.from) }

    to = @next_edge(from)
    posting = @posting_at(from)
    if stretches.last() is some(last) {
      proof same_items_mean_same_posting(self, last.span.from, from)
    }

    if stretches.size > 0 and stretches[stretches.size - 1].posting == posting {
      stretches[stretches.size - 1].span.to = to
    } else {
      stretches.push(Stretch { span: Span { from, to }, posting })
    }

    from = to
  }

  stretches
}

// One has a sign or a zone that the other lacks. Another order, or a repeat, isn't a difference.
spec fn differ(a: Posting, b: Posting) -> Bool {
  not (have_same_items(a.signs, b.signs) and have_same_items(a.zones, b.zones))
}

pub spec fn have_same_items<T: Exact + Equal>(a: [T], b: [T]) -> Bool {
  (every item in a { b.has(item) }) and every item in b { a.has(item) }
}

// Two points that have the same signs and zones have them in the same order.
proof fn same_items_mean_same_posting(curb: Curb, one: Distance, other: Distance) {
  claim differ(curb.posting_at(one), curb.posting_at(other))
    == (curb.posting_at(one) != curb.posting_at(other))

  a = curb.posting_at(one)
  b = curb.posting_at(other)
  if not differ(a, b) { same_members_sorted(a.zones, b.zones, (x, y) => x < y) }
}

spec fn has_no_edge(span: Span, from: Distance, to: Distance) -> Bool {
  not (from < span.from < to) and not (from < span.to < to)
}

pub spec fn has_its_signs(stretch: Stretch, signs: [Frozen<Sign>]) -> Bool {
  stretch.posting.signs.all(sign => signs.has(sign)) and every sign in signs {
    if stretch.posting.signs.has(sign) {
      sign.span.from <= stretch.span.from and stretch.span.to <= sign.span.to
    } else {
      sign.span.to <= stretch.span.from or stretch.span.to <= sign.span.from
    }
  }
}

pub spec fn permit_counts(
  name: Text,
  point: Distance,
  signs: [Frozen<Sign>],
  zones: [ZonePart],
) -> Bool {
  (any zone in zones { zone.name == name and zone.span.from <= point < zone.span.to })
    and any sign in signs { sign.except_permits.has(name) }
}

pub spec fn has_its_zones(stretch: Stretch, zones: [ZonePart]) -> Bool {
  every point: Distance {
    if stretch.span.from <= point < stretch.span.to {
      every name: Text {
        stretch.posting.zones.has(name) == permit_counts(name, point, stretch.posting.signs, zones)
      }
    }
  }
}
