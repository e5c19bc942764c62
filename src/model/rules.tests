// A slow model of the rules, which shares nothing with the program. It gives an audit's whole text,
// and a week's report as facts, which are lines that don't depend on the layout.
import ./towns { Audit, Feast, ModelSign, Request, Street, Town, day_names, id_text }

// Paints the slots in which a sign applies, by walking on from each day that it starts on.
fn Town.paint(self, sign: ModelSign, last_day: Int = 7) -> Set<Int> {
  holidays = @holidays()
  var painted = Set<Int>()
  for day in -1..=last_day {
    feast = holidays.get(day) else Feast.ordinary
    if sign.lift is :on_holidays | :on_both and feast != :ordinary { continue }
    if sign.lift == :in_spring and feast == :spring { continue }
    if not sign.limits.have(@week, day) { continue }
    for clause in sign.clauses.filter(clause => clause.begins_on(@week, day)) {
      if clause.runs.is_empty() {
        for slot in 0..6 { painted.add(day * 6 + slot) }
      }

      for run in clause.runs.map(run => run.writable()) {
        var slot = day * 6 + run.first
        painted.add(slot)
        while slot.floor_mod(6) != run.last {
          slot += 1
          painted.add(slot)
        }
      }
    }
  }

  painted
}

fn Town.posted(self, street: Street, unit: Int) -> List<Int> {
  var ids = List<Int>()
  for id, sign in @signs {
    if sign.place.has(street, unit) { ids.push(id) }
  }

  ids
}

fn Town.is_in_zone_a(self, street: Street, unit: Int) -> Bool {
  @zone_a.any(place => place.has(street, unit))
}

fn Town.is_excused(self, id: Int, street: Street, unit: Int, permits: Str) -> Bool {
  (@signs[id].excepts_a and permits.has('A') and @is_in_zone_a(street, unit))
    or (@signs[id].excepts_b and permits.has('B'))
}

fn Town.clash(self, a: Int, b: Int) -> Bool {
  pair = [a, b].map(id => (@signs[id].wording, @signs[id].excepts_a, @signs[id].excepts_b))
  are_rivals = pair.has((:ban, true, false)) and pair.has((:ban, false, true))
  @signs[a].rank == @signs[b].rank and (@signs[a].wording != @signs[b].wording or are_rivals)
}

// Returns the verdict, and the signs that say so.
fn Town.answer(self, ids: [Int]) -> (Text, List<Int>) {
  clashing = ids.filter(a => ids.any(b => @clash(a, b)))
  for rank in 1..=3 {
    top = ids.filter(id => @signs[id].rank == rank)
    if top.is_empty() { continue }
    if clashing.size > 0 and top.any(id => @signs[id].wording != :ban) {
      return ("CONFLICT: do not park", clashing)
    }

    return (@signs[top[0]].wording.printed, top)
  }

  ("park, no limit", [])
}

// Words the answer for a slot in which the hours of these signs are running.
fn Town.answer_text(self, running: [Int], excused: [Int], on_holiday: [Int]) -> Text {
  (verdict, named) = @answer(running.filter(id => not excused.has(id) and not on_holiday.has(id)))
  var notes = List<Text>()
  for id in running {
    if named.any(other => @signs[other].rank < @signs[id].rank) { continue }
    if excused.has(id) {
      notes.push("permit lifts {id_text(id)}")
    } else if on_holiday.has(id) {
      notes.push("holiday lifts {id_text(id)}")
    }
  }

  reason: Text = if named.is_empty() { "no sign" } else { named.map(id_text).join(", ") }
  if notes.is_empty() { "{verdict}/{reason}" } else { "{verdict}/{reason} ({notes.join(", ")})" }
}

// Returns how many minutes of each slot are a grace period, given the signs that bind the driver in
// each. It goes through every minute from the Sunday before.
fn Town.grace_minutes(self, binding: [List<Int>], grace: Int) -> List<Int> {
  edges = @edges()
  var counts = List.filled(48, 0), since_parking: Int? = none
  for slot, ids in binding {
    may_park = @answer(ids).0.starts_with("park")
    is_flagged = ids.any(a => ids.any(b => @clash(a, b)))
    for _ in edges[slot % 6]..edges[slot % 6 + 1] {
      if is_flagged {
        since_parking = none
      } else if may_park {
        since_parking = 0
      } else if since_parking is some(minutes) {
        since_parking = minutes + 1
        if minutes < grace { counts[slot] += 1 }
      }
    }
  }

  counts
}

// The line that describes a sign, above a timetable or a conflict.
fn Town.description(self, id: Int, is_outside_zone_a: Bool) -> Text {
  sign = @signs[id]
  var exceptions = List<Text>()
  if sign.excepts_a {
    exceptions.push(if is_outside_zone_a { "permit A (not valid here)" } else { "permit A" })
  }

  if sign.excepts_b { exceptions.push("permit B") }
  if sign.lift != :on_no_day { exceptions.push(sign.lift.printed) }
  when = sign.when(@times()) + sign.limits.printed(@week)
  text = "{id_text(id)} (k{sign.rank}, rank {sign.rank}): {sign.wording.printed}, {when}"
  if exceptions.is_empty() { text } else { "{text}, except {exceptions.join(", ")}" }
}

// The drivers who get a timetable when no permit is asked about.
fn Town.usual_drivers(self, street: Street, unit: Int) -> List<Text> {
  here = @posted(street, unit).map(id => @signs[id])
  var drivers: List<Text> = [""]
  if @is_in_zone_a(street, unit) and here.any(sign => sign.excepts_a) { drivers.push("A") }
  if here.any(sign => sign.excepts_b) { drivers.push("B") }
  drivers
}

// Returns a line for each stretch, in order, and one for each driver's answer at each unit and
// slot.
fn Town.timetable_facts(self, streets: [Street], held: Str, grace: Int) -> List<Text> {
  painted = @signs.map(sign => @paint(sign))
  scheduled = @signs.map(sign => @paint(ModelSign { ..sign, lift: :on_no_day }))
  edges = @edges()
  var facts = List<Text>(), stretch_count = 0
  for street in streets {
    for unit in 0..4 {
      here = @posted(street, unit)
      usual = @usual_drivers(street, unit)
      if unit == 0
          or here != @posted(street, unit - 1)
          or usual != @usual_drivers(street, unit - 1) {
        stretch_count += 1
      }

      spot = "{street.title} {unit}"
      facts.push("{spot} is in stretch {stretch_count}")
      for id in here {
        remark = if scheduled[id].any(slot => 6 <= slot < 48) { "" } else { " (not this week)" }
        facts.push("{spot} has {@description(id, not @is_in_zone_a(street, unit))}{remark}")
      }

      drivers: List<Text> = if held.is_empty() { usual } else { [held] }
      for permits in drivers {
        excused = here.filter(id => @is_excused(id, street, unit, permits))
        binding = List.filled_by(48, slot => {
          here.filter(id => painted[id].has(slot) and not excused.has(id))
        })

        graced = @grace_minutes(binding, grace)
        for slot in 6..48 {
          running = here.filter(id => scheduled[id].has(slot))
          on_holiday = running.filter(id => not painted[id].has(slot))
          answer = @answer_text(running, excused, on_holiday)
          (from, to) = (edges[slot % 6], edges[slot % 6 + 1])
          cut = from + graced[slot]
          if from < cut {
            in_grace = answer.replace("no parking", "park, grace period")
            facts.push("{spot} {@slot_text(slot, from, cut)} [{permits}] {in_grace}")
          }

          if cut < to {
            facts.push("{spot} {@slot_text(slot, cut, to)} [{permits}] {answer}")
          }
        }
      }
    }
  }

  facts
}

// Returns the count of conflicts, and a line for each unit and slot of each, numbered in order.
fn Town.conflict_facts(self, streets: [Street]) -> (Int, List<Text>) {
  painted = @signs.map(sign => @paint(sign))
  var facts = List<Text>(), count = 0
  for street in streets {
    for a in 0..@signs.size {
      for b in a + 1..@signs.size {
        if not @clash(a, b) { continue }
        facts_before = facts.size
        for unit in 0..4 {
          if not @signs[a].place.has(street, unit) or not @signs[b].place.has(street, unit) {
            continue
          }

          for slot in 6..48 {
            if painted[a].has(slot) and painted[b].has(slot) {
              facts.push(
                "{street.title} {unit} {slot} conflict {count + 1}: {id_text(a)} and {id_text(b)}"
              )
            }
          }
        }

        if facts.size == facts_before { continue }
        count += 1
        for id in [a, b] { facts.push("conflict {count} has {@description(id, false)}") }
      }
    }
  }

  (count, facts)
}

// Returns all that the program should say, and its exit code.
pub fn facts(town: Town, request: Request) -> List<Text> {
  streets = Street.all.filter(street => street == (request.street else street))
  (count, conflicts) = town.conflict_facts(streets)
  var facts = conflicts + ["{count} conflicts", "exit code {min(count, 1)}"]
  facts.push("Week of Mon {town.week.date_text(1)} to Sun {town.week.date_text(7)}")
  for day, feast in town.holidays() {
    if day < 0 { continue }  // The heading goes back only as far as the Sunday.
    date: Text = if day == 0 {
      "the Sunday before"
    } else {
      "{day_names[day - 1]} {town.week.date_text(day)}"
    }

    facts.push("Holiday on {date}: {feast.name}")
  }

  if not request.only_conflicts {
    held = "{if request.holds_a { "A" } else { "" }}{if request.holds_b { "B" } else { "" }}"
    facts.append(town.timetable_facts(streets, held, request.grace else 0))
  }

  facts.sorted()
}

// Returns the years that should get a warning. The two holidays that every town has are in years
// that no week or audit reaches.
pub fn warned_years(town: Town, request: Request, audit: Audit? = none) -> List<Int> {
  reported = town.signs.filter(sign => sign.place.street == (request.street else sign.place.street))
  if reported.all(sign => sign.lift == :on_no_day) { return [] }

  range = audit else Audit { start: 1, length: 7 }
  var years = List<Int>()
  for day in range.start..=range.last() { years.push_unique(town.week.date(day).0) }
  for day, _ in town.holidays() { years.retain(year => year != town.week.date(day).0) }
  years
}

fn Town.date_text(self, day: Int) -> Text { "{day_names[(day + 6) % 7]} {@week.date_text(day)}" }

// Writes a day and its runs of hours.
fn Town.runs_text(self, day: Int, slots: [Int]) -> Text {
  times = @times()
  var text = "{@date_text(day)} "
  for slot in slots {
    if not slots.has(slot - 1) { text.add(" {times[slot % 6]}") }
    if not slots.has(slot + 1) { text.add("-{times[slot % 6 + 1]}") }
  }

  text
}

// Returns all that an audit should print, and its exit code.
pub fn audit_report(town: Town, request: Request, audit: Audit) -> (Text, Int) {
  painted = town.signs.map(sign => town.paint(sign, audit.last()))
  all_slots = List.filled_by(audit.length * 6, offset => audit.start * 6 + offset)
  var text = "", count = 0
  for street in Street.all.filter(street => street == (request.street else street)) {
    for a in 0..town.signs.size {
      for b in a + 1..town.signs.size {
        units =
          [0, 1, 2, 3].filter(unit => [a, b].all(id => town.signs[id].place.has(street, unit)))
        slots = all_slots.filter(slot => painted[a].has(slot) and painted[b].has(slot))
        if not town.clash(a, b) or units.is_empty() or slots.is_empty() { continue }

        count += 1
        ends = street.ends.words().list()
        place = "{street.title}, {ends[units[0]]} to {ends[units[0] + units.size]}"
        text.add("\nCONFLICT at {place}: {id_text(a)} and {id_text(b)}\n")
        for id in [a, b] { text.add("  {town.description(id, false)}\n") }
        dates =
          slots.group_by(slot => slot / 6).map((day, its_slots) => town.runs_text(day, its_slots))
        text.add("  They disagree on {dates.size} date{if dates.size > 1 { "s" } else { "" }}:\n")
        text.add("    first  {dates[0]}\n")
        if dates.size > 1 { text.add("    last   {dates[dates.size - 1]}\n") }
      }
    }
  }

  summary: Text = match count {
    0 => "No conflicts on these dates."
    1 => "1 conflict on these dates:"
    else => "{count} conflicts on these dates:"
  }

  heading = "Audit of {town.date_text(audit.start)} to {town.date_text(audit.last())}"
  ("{heading}\n\n{summary}\n{text}", min(count, 1))
}
