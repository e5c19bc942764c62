// Reads a week's report back into facts, to compare with those that rules.tests gives.
import ./towns { Street, Town, day_names }

fn day_number(name: Str) -> Int { (day_names.find(name) else panic("expected a day")) + 1 }

fn read_minute(clock: Str) -> Int {
  (some(hour), some(minute)) =
    (clock[..2].to_int(), clock[3..].to_int()) else panic("expected a time")
  expect clock.size == 5 and minute < 60
  hour * 60 + minute
}

// Reads a place such as "Elm, 0 to 2" into a name for each of its units.
fn read_spots(place: Str) -> List<Text> {
  (title, span) = place.cut_text(", ")
  street = Street.all.first_where(street => street.title == title) else panic("expected a curb")
  ends = street.ends.words().list()
  words = (span else "").words().list()
  (some(from), some(to)) =
    (ends.find(words[0]), ends.find(words[2])) else panic("expected a unit's end")
  List.filled_by(to - from, offset => "{title} {from + offset}")
}

pub fn printed_facts(town: Town, output: Str, exit_code: Int) -> List<Text> {
  edges = town.edges()
  var facts: List<Text> = ["exit code {exit_code}"]
  var spots = List<Text>(), subject = "", days = List<Int>(), stretch_count = 0, conflict_count = 0
  for line in output.lines() {
    if line.starts_with("Elm") {
      spots = read_spots(line)
      stretch_count += 1
      for spot in spots { facts.push("{spot} is in stretch {stretch_count}") }
    } else if line.strip_prefix("CONFLICT at ") is some(rest) {
      (place, pair) = rest.cut_text(": ")
      spots = read_spots(place)
      conflict_count += 1
      subject = "conflict {conflict_count}: {pair else ""}"
    } else if line.ends_with(" this week:") or line == "No conflicts this week." {
      facts.push("{line.cut(' ').0.replace("No", "0")} conflicts")
    } else if line.starts_with("Week of") or line.starts_with("Holiday on") {
      facts.push(line)
    } else if line.starts_with("  S") and conflict_count > 0 {
      facts.push("conflict {conflict_count} has {line.trim()}")
    } else if line.starts_with("  S") {
      for spot in spots { facts.push("{spot} has {line.trim()}") }
    } else if line.strip_prefix("  With permit") is some(names) {
      subject = "[{["A", "B"].filter(name => names.contains(name)).join("")}]"
    } else if line.starts_with("  Without") or line.starts_with("  Every") {
      subject = "[]"
    } else if line.starts_with("    ") {
      var cells = line.split_text("  ").map(cell => cell.trim()).filter(cell => cell.size > 0)
      if not cells[0][0].is_digit() {
        days.clear()
        for run in cells.remove(0).split(',') {
          for day in day_number(run.first_bytes(3))..=day_number(run.last_bytes(3)) {
            days.push(day)
          }
        }
      }

      answer = if cells.size > 1 { " {cells[1]}/{cells[2]}" } else { "" }
      (start, end) = (read_minute(cells[0][..5]), read_minute(cells[0][6..]))
      expect 0 <= start < end <= 1440
      for spot in spots {
        for day in days {
          for slot in 0..6 {
            (from, to) = (max(start, edges[slot]), min(end, edges[slot + 1]))
            if from < to {
              facts.push("{spot} {town.slot_text(day * 6 + slot, from, to)} {subject}{answer}")
            }
          }
        }
      }
    } else {
      expect line == "" or line == "  They disagree:"
    }
  }

  facts.sorted()
}
