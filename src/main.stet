// The command: reads a yard plan, and prints the report on it.
import cli
import io
import system
import ./gates { Direction }
import ./listing { Detail }
import ./parser
import ./plans { Plan, Slot }
import ./report

type Columns = Int where 20 <= it <= 1000

// Drives each rig through a yard plan, and shows the ground it sweeps and the slots it can use.
data Options {
  plan: cli.File?,       // the yard plan, or standard input if there's none
  rig: Text?,            // check only this rig
  slot: Text?,           // check only this slot
  find: Bool,            // search for ways from the gates to the slots, and back out
  brief: Bool,           // give only each maneuver's tightest clearance, rounded down to 0.1 m
  summary: Bool,         // print only the last section, with each slot's verdict
  width: Columns = 100,  // draw the yard about this many characters wide
}

Options is cli.Cli { plan as "PLAN", rig as "--rig NAME", slot as "--slot NAME" }

data Failure { exit_code: u8, message: Text }

fn run(options: Options) {
  input = io.reader_or_stdin(options.plan?.path()).read_all() catch e {
    fail Failure { exit_code: 2, message: "{e}" }
  }

  var plan = parser.parse(input) catch mistake {
    fail Failure { exit_code: 1, message: "line {mistake.line}: {mistake.message}" }
  }

  if plan.rigs.is_empty() {
    fail Failure { exit_code: 1, message: "the plan has no rig" }
  }

  if options.find { ask_for_search(edit plan) }
  detail: Detail = if options.brief { :brief } else { :full }
  written = report.write(narrowed(plan, options), options.width, detail)
  text = if options.summary { written.summary } else { written.text() }
  io.with_stdout(print => print(text)) catch e {
    fail Failure { exit_code: 3, message: "the output is incomplete: {e}" }
  }
}

fn ask_for_search(edit plan: Plan) {
  // It changes nothing else, so the drawn routes fare just as they would without it.
  claim identical(plan, Plan { ..old plan, slots: plan.slots })
  claim every name: Text { plan.slots.has(name) == (old plan.slots).has(name) }
  claim if succeeds {
    every name, before in old plan.slots {
      plan.slots.get(name) is some(after) and identical(after, Slot { ..before, is_searched: true })
    }
  }

  if not Direction.all.all(direction => plan.gates.any(gate => gate.allows(direction))) {
    fail Failure { exit_code: 2, message: "--find needs a plan with a gate in and a gate out" }
  }

  for _, edit slot in plan.slots { slot.is_searched = true }
}

fn narrowed(take plan: Plan, options: Options) -> Plan {
  // No option takes anything out of the yard, or changes its margin.
  claim if succeeds {
    result.margin == old plan.margin
      and identical(result.obstacles, old plan.obstacles)
      and identical(result.gates, old plan.gates)
      and every name, slot in old plan.slots {
        result.slots.get(name) is some(kept) and identical(kept.shape, slot.shape)
      }
  }

  // The rigs that are checked are just those that were asked for, as the plan gave them.
  claim if succeeds {
    every kept in result.rigs {
      (options.rig is none or options.rig == kept.name)
        and any rig in old plan.rigs { identical(kept, rig) }
    }
  }

  claim if succeeds {
    every rig in old plan.rigs {
      if options.rig is none or options.rig == rig.name {
        any kept in result.rigs { identical(kept, rig) }
      }
    }
  }

  if options.rig is some(name) {
    plan.rigs.retain(rig => rig.name == name)
    if plan.rigs.is_empty() {
      fail Failure { exit_code: 2, message: "there's no rig `{name}`" }
    }
  }

  if options.slot is some(name) {
    if not plan.slots.has(name) {
      fail Failure { exit_code: 2, message: "there's no slot `{name}`" }
    }

    plan.keep_routes_for(name)
  }

  plan
}

fn main() -> u8 {
  options = cli.read<Options>("sweptpath") catch e { return cli.report(e) }
  run(options) catch failure {
    return io.report(failure.exit_code, "sweptpath: {system.unquoted_line(failure.message)}")
  }

  0
}
