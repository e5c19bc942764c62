// Runs the command on generated towns, and compares what it prints with the slow model.
import server/scenarios { CommandResult, run_command, write_file }
import ../main { warnings, with_empty_folder }
import ../model/readback { printed_facts }
import ../model/rules
import ../model/towns { Audit, Request, TimeToMove, Town }

fn run_in(
  town: Town,
  request: Request,
  audit: Audit? = none,
  backward: Bool = false,
) -> CommandResult {
  for (name, text) in town.files(backward) { write_file("city/{name}", text) }
  run_command("city {request.options(town, audit)}")
}

fn expect_model(town: Town, request: Request) {
  outcome = run_in(town, request)
  expect printed_facts(town, outcome.stdout, outcome.exit_code) == rules.facts(town, request)
  expect outcome.stderr == warnings(rules.warned_years(town, request))
}

test "every answer and every flag matches the model" (town: Town) with scenarios {
  with_empty_folder(() => {
    expect_model(town.undated(), Request {})
    expect_model(town.undated(), Request { holds_a: true, holds_b: true })
  })
}

test "any mix of options matches the model" (town: Town, request: Request) with scenarios {
  with_empty_folder(() => expect_model(town.undated(), request))
}

test "a town of permit bans matches the model" (town: Town, request: Request) with scenarios {
  with_empty_folder(() => expect_model(town.undated().with_permit_bans(), request))
}

test "a town of calendar signs matches the model" (town: Town, request: Request) with scenarios {
  with_empty_folder(() => {
    expect_model(town, request)
    expect_model(town.with_permit_bans(), Request {})
  })
}

test "grace periods match the model" (drawn: Town, grace: TimeToMove) with scenarios {
  with_empty_folder(() => {
    town = drawn.near_midnight()
    expect_model(town, Request { grace })
    expect_model(town.undated(), Request { grace })
  })
}

test "grace periods match the model in a town of permit bans" (drawn: Town, grace: TimeToMove)
    with scenarios {
  with_empty_folder(() => {
    expect_model(drawn.near_midnight().undated().with_permit_bans(), Request { grace })
  })
}

test "an audit matches the model, in whichever order the rows are" (
  drawn: Town,
  request: Request,
  audit: Audit,
  backward: Bool,
) with scenarios {
  with_empty_folder(() => {
    for town in [drawn, drawn.with_permit_bans(), drawn.undated().with_permit_bans()] {
      outcome = run_in(town, request, audit, backward)
      expect (outcome.stdout, Int(outcome.exit_code)) == rules.audit_report(town, request, audit)
      expect outcome.stderr == warnings(rules.warned_years(town, request, audit))
    }
  })
}

test "the order of the rows makes no difference to what's printed" (town: Town) with scenarios {
  with_empty_folder(() => {
    for listed in [town.undated(), town] {
      expect run_in(listed, Request {}, backward: true) == run_in(listed, Request {})
    }
  })
}
