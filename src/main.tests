// These tests run the real main on a simulated machine. A test that only needs a report belongs
// with the module whose rule it checks.
import server/scenarios { CommandResult, run_command, start_command }
import ./readouts { rows_in, verdicts_in }
import ./samples { gated_yard, sleeper, van }

// Three slots side by side, each entered straight back. A post blocks the way into A2, and another
// the way out of A3.
const yard = """
  rig pup
    tractor wheelbase 3 width 2 front 1 rear 1 steering 40
    trailer wheelbase 5 width 2 front 1 rear 1 hitch 0 fold 20
  row A count 3 step 0,4 at 0,0 heading west length 8 width 3.99
  post in at 3,4 radius 0
  post out at 20,8 radius 0
  entry back for A from @12,0 heading east
    reverse park
  exit ahead for A
    forward @18,0

  """

fn with_tool(scene: fn()) {
  scenarios.run(main, autostart: false, files: [("yard", yard)], scene)
}

test "the report lists clearances, failed maneuvers and usable slots" with scenarios {
  with_tool(() => {
    result = run_command("yard")
    expect result.exit_code == 0
    expect result.stdout.ends_with("""
      Slot  Maneuver    Steering  Hitch  Clearances (m)
      A1    entry back      0.0°   0.0°  0.98 slot A2
      A1    exit ahead      0.0°   0.0°  0.98 slot A2
      A2    entry back                   FAILED at 3.0,4.0: trailer hits post in
      A3    entry back      0.0°   0.0°  0.98 slot A2
      A3    exit ahead                   FAILED at 20.0,8.0: tractor hits post out

      == Slots ==

      Rig  Verdict       Count  Slots
      pup  usable       1 of 3  A1
      pup  trapped      1 of 3  A3
      pup  unreachable  1 of 3  A2

      """)
  })
}

test "the drawing shows each entry, exit and through route" with scenarios {
  input = yard + "route by from 0,-6 heading east\nforward 20,-6"
  with_tool(() => {
    printed = run_command("--width 30", input: input).stdout
    expect printed.starts_with("""
      == Rig pup ==

         9.5 |---------
             |---A3----::::::::::::::::::::X
             |---------
             |---A2----  X.....::::::::
             |+++++++++
           0 |+++A1++++:::::::::::::::::::::::
             |+++++++++
             |
             |  .....:::::::::::::::::::::::::::
             +--------|---------|---------|-----
                      0         9.5       19
      A character is 0.95 m wide and 1.9 m tall.
      : swept by a tractor    . swept only by trailers    X a maneuver failed here
      # fence    O post    % parked trailer    + usable slot    - other slot

      Slot  Maneuver    Steering  Hitch  Clearances (m)
      -     route by        0.0°   0.0°  all over 2.00

      """)
  })
}

test "every route and entry is listed, and every exit after an entry that passed" with scenarios {
  input = yard + """
    route east from 0,-9 heading east
      forward 9,-9
    route west from 9,-9 heading west
      forward 0,-9
    entry short for A1 from @12,0 heading east
      reverse @2,0
    entry far for A1 from @14,0 heading east
      reverse park
    exit near for A1
      forward @9,0
    """
  with_tool(() => {
    rows = rows_in(run_command("", input: input).stdout).filter(row => row.slot is "-" | "A1")
    expect rows.map(row => row.maneuver) == [
      "route east", "route west",
      "entry back", "exit ahead", "exit near",
      "entry short",
      "entry far", "exit ahead", "exit near",
    ]
  })
}

test "each failure is explained" with scenarios {
  route = "route r from 0,-20 heading east\n"
  entry = "slot B at 0,-20 heading west length 8 width 4\nentry e for B heading east from"
  nimble = "rig nimble\ntractor wheelbase 6 width 2 front 1 rear 1 steering 80\n"
  train = nimble + "trailer wheelbase 5 width 2 front 0 rear 0 hitch 0 fold 20\n".repeat(2)
  (lines, reason) = each(
    ("{route}forward 1,-10", "needs 63.4° of steering or more, and has 40.0°"),
    ("{route}forward radius 8 9,-20 9,-40", "trailer folds past 20.0°"),
    ("{route}reverse 9,-20", "the route doubles back, or is in the wrong gear"),
    ("{route}forward 9,-20\npost p at 5,-18.9795 radius 0", "tractor hits post p"),
    ("{route}forward 0.0001,-19.99\n{nimble}", "the rig can't keep to the route"),
    ("{route}forward 9,-20\npost p at -9,-20 radius 0\n{train}", "trailer 2 hits post p"),
    ("margin 1", "trailer is too close to slot A2"),
    ("{entry} @0,0\nreverse park", "the rig starts in the slot"),
    ("{entry} @9,0\nreverse @0,0", "trailer doesn't end inside the slot"),
    ("{entry} @9,0\nreverse park", "the plan gives no exit"),
    ("exit short for A1\nforward @2,0", "the rig doesn't get clear of the slot"),
  )
  with_tool(() => {
    expect run_command("", input: yard + lines).stdout.contains(": {reason}\n")
  })
}

fn refusal(exit_code: u8, message: Str) -> CommandResult {
  CommandResult { exit_code, stderr: "sweptpath: {message}\n" }
}

test "a plan that's wrong or missing is refused" with scenarios {
  with_tool(() => {
    expect run_command("", input: "\ndoor") == refusal(1, "line 2: `door` isn't a statement")
    expect run_command("", input: "") == refusal(1, "the plan has no rig")
    expect run_command("x") == refusal(2, "\"x\": no such file or folder")
    expect run_command("--help").stdout.contains("usage")
  })
}

test "a row whose slots overlap is refused" with scenarios {
  input = sleeper + "row A count 2 step 3.5,0 at 0,0 heading south length 17 width 3.66\n"
  with_tool(() => {
    expect run_command("", input: input) == refusal(1, "line 4: slot A2 overlaps slot A1")
  })
}

test "a reader that goes away ends the tool with 141" with scenarios {
  with_tool(() => {
    process = start_command("yard")
    process.close_output()
    expect process.wait_for_exit(1m) == 141
  })
}

test "one rig and one slot can be checked alone, and the other slots stay full" with scenarios {
  input = yard
    + "rig van\ntractor wheelbase 3 width 2 front 1 rear 1 steering 40\n"
    + "route r from 0,-9 heading east\nforward 9,-9"
  with_tool(() => {
    printed = run_command("--rig van --slot A1", input: input).stdout
    expect printed.contains("0.98 slot A2") and printed.contains("van  untried  2 of 3  A2 A3")
    expect not printed.contains("route r")
    expect not printed.contains("pup") and not printed.contains("FAILED")
    expect run_command("yard --rig van") == refusal(2, "there's no rig `van`")
    expect run_command("yard --rig pu") == refusal(2, "there's no rig `pu`")
    expect run_command("yard --slot A9") == refusal(2, "there's no slot `A9`")
  })
}

test "--summary prints just the last section" with scenarios {
  with_tool(() => {
    printed = run_command("--summary", input: gated_yard).stdout
    expect run_command("", input: gated_yard).stdout.ends_with("\n\n{printed}")
    expect printed == """
      == Slots ==

      Rig         Verdict       Count  Slots
      sleeper-53  usable       1 of 8  A1
      sleeper-53  trapped      3 of 8  A2 A3 A4
      sleeper-53  unreachable  3 of 8  A5 A6 A7
      sleeper-53  untried      1 of 8  A8

      """
  })
}

test "--find needs a gate in and a gate out" with scenarios {
  gate = "gate west at -40,20 heading east width 12"
  input = yard + each("", "{gate} only in", "{gate} only out")
  with_tool(() => {
    expect run_command("--find", input: input)
      == refusal(2, "--find needs a plan with a gate in and a gate out")
  })
}

const lane = "route lane from 0,0 heading east\nforward 40,0\n"

// With --brief, the report has to differ in just these ends of rows.
fn expect_shortened(plan: Str, options: Str, ends: [(Str, Str)]) {
  var expected = run_command(options, input: plan).stdout
  for (full, brief) in ends {
    expect expected.contains("  {full}\n")
    expected = expected.replace("  {full}\n", "  {brief}\n")
  }

  expect run_command("--brief {options}", input: plan)
    == CommandResult { exit_code: 0, stdout: expected }
}

test "--brief gives a route's tightest clearance, or says that nothing is near" with scenarios {
  (things, full, brief) = each(
    (
      "margin 0.15\nfence wall 10,-2.5 35,-2.5\n"
        + "post lamp at 20,1.85 radius 0.1\npost sign at 30,3 radius 0",
      "0.43 post lamp, 1.18 fence wall, 1.68 post sign",
      "0.4 post lamp",
    ),
    ("margin 0.3\npost far at 20,9 radius 0.1", "all over 2.30", "all over 2.3"),
    (
      "gate main at 20,0 heading east width 4.08\npost lamp at 30,-3 radius 0.2",
      "0.72 gate main, 1.48 post lamp",
      "0.7 gate main",
    ),
  )
  with_tool(() => expect_shortened(sleeper + lane + things, "--width 30", [(full, brief)]))
}

test "--brief leaves the row of a maneuver that failed as it is" with scenarios {
  things = "margin 0.1\nfence wall 10,-2.33 35,-2.33\npost lamp at 20,1.35 radius 0.1"
  failure = "FAILED at 19.9,1.3: tractor is too close to post lamp"
  with_tool(() => {
    ends = [("0.23 post lamp, 1.31 fence wall", "0.2 post lamp"), (failure, failure)]
    expect_shortened(van + sleeper + lane + things, "--width 30", ends)
  })
}

test "--brief shortens entries and exits, and a tie goes to what's listed first" with scenarios {
  plan = sleeper + """
    margin 0.15
    row A count 3 step 4.08,0 at 0,0 heading south length 17 width 4.08
    fence back -6,-17.72 14,-17.72
    entry back-in for A2 from @0,25 heading north
      reverse park
    exit pull-out for A2
      forward @0,30
    """
  options = each("--width 30", "--rig sleeper-53 --slot A2")
  with_tool(() => {
    expect_shortened(plan, options, [
      ("0.71 slot A1, 0.71 slot A3, 1.12 fence back", "0.7 slot A1"),
    ])
  })
}

test "--brief rounds down where the nearest tenth is more room than there is" with scenarios {
  (things, full, brief) = each(
    ("post p at 20,1.4805 radius 0", "0.46 post p", "0.4 post p"),
    ("post p at 20,1.9905 radius 0", "0.97 post p", "0.9 post p"),
    ("post p at 20,1.0905 radius 0", "0.07 post p", "0.0 post p"),
    ("margin 0.15\npost p at 20,3.1805 radius 0", "all over 2.15", "all over 2.1"),
  )
  with_tool(() => expect_shortened(van + lane + things, "", [(full, brief)]))
}

test "--brief names the closer of two obstacles that read the same" with scenarios {
  plan = van + lane + "post far at 10,1.4515 radius 0\npost near at 20,1.4505 radius 0"
  with_tool(() => expect_shortened(plan, "", [("0.43 post near, 0.43 post far", "0.4 post near")]))
}

test "--brief makes no difference to --summary, and is in the help" with scenarios {
  with_tool(() => {
    expect_shortened(yard, "--summary", [])
    expect run_command("--help").stdout.contains("\n  --brief ")
  })
}

const border_yard: [u8] = embed "../examples/border.yard"

test "in the example, the lamp traps the long rig but not the short one" with scenarios {
  with_tool(() => {
    printed = run_command("--slot A8", input: border_yard).stdout
    expect printed.contains("FAILED at 60.9,26.0: trailer is too close to post lamp\n")
    expect printed.contains("sleeper-53  trapped   1 of 14  A8\n")
    expect printed.contains("daycab-40   usable    1 of 14  A8\n")
  })
}

const gates_yard: [u8] = embed "../examples/gates.yard"

test "in the example for --find, a slot with no routes becomes usable" with scenarios {
  with_tool(() => {
    printed = run_command("--find --slot A3", input: gates_yard).stdout
    expect verdicts_in(printed, "A3") == ["usable"]
  })
}
