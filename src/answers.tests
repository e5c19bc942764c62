import ./samples { sign }

fn decided(in_force: [Sign]) -> (Verdict, Text) {
  answer = decide(in_force.map(each_sign => Frozen.of(each_sign)))
  (answer.verdict, answer.signs.map(each_sign => each_sign.id).join(" "))
}

test "with no sign in force, parking has no limit" {
  expect decided([]) == (:settled(:unlimited), "")
}

test "the higher rank wins, whether it bans or allows" {
  expect decided([sign("A", 2, :limited(60)), sign("B", 1, :no_parking)])
    == (:settled(:no_parking), "B")
  expect decided([sign("A", 1, :limited(60)), sign("B", 2, :no_parking)])
    == (:settled(:limited(60)), "A")
}

test "signs of equal rank that agree are all named" {
  expect decided([sign("A", 1, :limited(60)), sign("B", 1, :limited(60))])
    == (:settled(:limited(60)), "A B")
}

test "any other rule of equal rank is a conflict, even another limit" {
  other: Rule = each(:no_parking, :unlimited, :limited(61))
  expect decided([sign("A", 1, :limited(60)), sign("B", 1, other), sign("C", 2, :no_parking)])
    == (:conflict, "A B")
}

test "a higher sign never makes a disagreement legal" {
  disagreeing = [sign("A", 2, :limited(60)), sign("B", 2, :no_parking)]
  expect decided(disagreeing + [sign("C", 1, :no_parking)]) == (:settled(:no_parking), "C")
  expect decided(disagreeing + [sign("C", 1, :unlimited)]) == (:conflict, "A B")
}
