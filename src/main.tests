// These tests run the real main on a simulated machine.
import server/scenarios { CommandResult, run_command, start_command }
import ./readouts { failures_in, report_on, rows_in, summary_in }
import ./samples { gated_yard, sleeper, van }

// Three slots side by side, each entered straight back. A post blocks the way into A2, and another
// the way out of A3.
const yard = """
  rig pup
    tractor wheelbase 3 width 2 front 1 rear 1 steering 40
    trailer wheelbase 5 width 2 front 1 rear 1 hitch 0 fold 20
  row A count 3 step 0,4 at 0,0 heading west length 8 width 3.99
  post in at 3,4 radius 0
  post out at 20,8 radius 0
  entry back for A from @12,0 heading east
    reverse park
  exit ahead for A
    forward @18,0

  """

fn with_tool(scene: fn()) {
  scenarios.run(main, autostart: false, files: [("yard", yard)], scene)
}

test "the report lists clearances, failed maneuvers and usable slots" with scenarios {
  with_tool(() => {
    result = run_command("yard")
    expect result.exit_code == 0
    expect result.stdout.ends_with("""
      Slot  Maneuver    Steering  Hitch  Clearances (m)
      A1    entry back      0.0°   0.0°  0.98 slot A2
      A1    exit ahead      0.0°   0.0°  0.98 slot A2
      A2    entry back                   FAILED at 3.0,4.0: trailer hits post in
      A3    entry back      0.0°   0.0°  0.98 slot A2
      A3    exit ahead                   FAILED at 20.0,8.0: tractor hits post out

      == Slots ==

      Rig  Verdict       Count  Slots
      pup  usable       1 of 3  A1
      pup  trapped      1 of 3  A3
      pup  unreachable  1 of 3  A2

      """)
  })
}

test "the drawing shows each entry, exit and through route" with scenarios {
  input = yard + "route by from 0,-6 heading east\nforward 20,-6"
  with_tool(() => {
    printed = run_command("--width 30", input: input).stdout
    expect printed.starts_with("""
      == Rig pup ==

         9.5 |---------
             |---A3----::::::::::::::::::::X
             |---------
             |---A2----  X.....::::::::
             |+++++++++
           0 |+++A1++++:::::::::::::::::::::::
             |+++++++++
             |
             |  .....:::::::::::::::::::::::::::
             +--------|---------|---------|-----
                      0         9.5       19
      A character is 0.95 m wide and 1.9 m tall.
      : swept by a tractor    . swept only by trailers    X a maneuver failed here
      # fence    O post    % parked trailer    + usable slot    - other slot

      Slot  Maneuver    Steering  Hitch  Clearances (m)
      -     route by        0.0°   0.0°  all over 2.00

      """)
  })
}

test "every route and entry is listed, and every exit after an entry that passed" with scenarios {
  input = yard + """
    route east from 0,-9 heading east
      forward 9,-9
    route west from 9,-9 heading west
      forward 0,-9
    entry short for A1 from @12,0 heading east
      reverse @2,0
    entry far for A1 from @14,0 heading east
      reverse park
    exit near for A1
      forward @9,0
    """
  with_tool(() => {
    rows = rows_in(run_command("", input: input).stdout).filter(row => row.slot is "-" | "A1")
    expect rows.map(row => row.maneuver) == [
      "route east", "route west",
      "entry back", "exit ahead", "exit near",
      "entry short",
      "entry far", "exit ahead", "exit near",
    ]
  })
}

test "each failure is explained" with scenarios {
  route = "route r from 0,-20 heading east\n"
  entry = "slot B at 0,-20 heading west length 8 width 4\nentry e for B heading east from"
  nimble = "rig nimble\ntractor wheelbase 6 width 2 front 1 rear 1 steering 80\n"
  train = nimble + "trailer wheelbase 5 width 2 front 0 rear 0 hitch 0 fold 20\n".repeat(2)
  (lines, reason) = each(
    ("{route}forward 1,-10", "needs 63.4° of steering or more, and has 40.0°"),
    ("{route}forward radius 8 9,-20 9,-40", "trailer folds past 20.0°"),
    ("{route}reverse 9,-20", "the route doubles back, or is in the wrong gear"),
    ("{route}forward 9,-20\npost p at 5,-18.9795 radius 0", "tractor hits post p"),
    ("{route}forward 0.0001,-19.99\n{nimble}", "the rig can't keep to the route"),
    ("{route}forward 9,-20\npost p at -9,-20 radius 0\n{train}", "trailer 2 hits post p"),
    ("margin 1", "trailer is too close to slot A2"),
    ("{entry} @0,0\nreverse park", "the rig starts in the slot"),
    ("{entry} @9,0\nreverse @0,0", "trailer doesn't end inside the slot"),
    ("{entry} @9,0\nreverse park", "the plan gives no exit"),
    ("exit short for A1\nforward @2,0", "the rig doesn't get clear of the slot"),
  )
  with_tool(() => {
    expect run_command("", input: yard + lines).stdout.contains(": {reason}\n")
  })
}

fn refusal(exit_code: u8, message: Str) -> CommandResult {
  CommandResult { exit_code, stderr: "sweptpath: {message}\n" }
}

test "a plan that's wrong or missing is refused" with scenarios {
  with_tool(() => {
    expect run_command("", input: "\ndoor") == refusal(1, "line 2: `door` isn't a statement")
    expect run_command("", input: "") == refusal(1, "the plan has no rig")
    expect run_command("x") == refusal(2, "\"x\": no such file or folder")
    expect run_command("--help").stdout.contains("usage")
  })
}

test "a row whose slots overlap is refused" with scenarios {
  input = sleeper + "row A count 2 step 3.5,0 at 0,0 heading south length 17 width 3.66\n"
  with_tool(() => {
    expect run_command("", input: input) == refusal(1, "line 4: slot A2 overlaps slot A1")
  })
}

test "one rig and one slot can be checked alone, and the other slots stay full" with scenarios {
  input = yard
    + "rig van\ntractor wheelbase 3 width 2 front 1 rear 1 steering 40\n"
    + "route r from 0,-9 heading east\nforward 9,-9"
  with_tool(() => {
    printed = run_command("--rig van --slot A1", input: input).stdout
    expect printed.contains("0.98 slot A2") and printed.contains("van  untried  2 of 3  A2 A3")
    expect not printed.contains("route r")
    expect not printed.contains("pup") and not printed.contains("FAILED")
    expect run_command("yard --rig van") == refusal(2, "there's no rig `van`")
    expect run_command("yard --rig pu") == refusal(2, "there's no rig `pu`")
    expect run_command("yard --slot A9") == refusal(2, "there's no slot `A9`")
  })
}

test "a reader that goes away ends the tool with 141" with scenarios {
  with_tool(() => {
    process = start_command("yard")
    process.close_output()
    expect process.wait_for_exit(1m) == 141
  })
}

const border_yard: [u8] = embed "../examples/border.yard"

test "in the example, the lamp traps the long rig but not the short one" {
  var plan = parser.parse(border_yard)
  plan.keep_routes_for("A8")
  printed = report.write(plan, 100).text()
  expect printed.contains("FAILED at 60.9,26.0: trailer is too close to post lamp\n")
  expect printed.contains("sleeper-53  trapped   1 of 14  A8\n")
  expect printed.contains("daycab-40   usable    1 of 14  A8\n")
}

// It has 0.75 m between its trailers.
const close_double = """
  rig double
    tractor wheelbase 4 width 2.5 front 1.2 rear 0.9 steering 45
    trailer wheelbase 9 width 2.6 front 0.9 rear 1.5 hitch 0.3 fold 75
    trailer wheelbase 1.65 width 2.4 front 0 rear 0.5 hitch -1.5 fold 75
    trailer wheelbase 9 width 2.6 front 0.9 rear 1.5 hitch 0 fold 75

  """

const u_turn = "route u-turn from 0,0 heading east\nforward radius 9 30,0 30,18 0,18\n"

test "a double fails where its trailers meet, and its ground is drawn up to there" {
  printed = report_on(close_double + u_turn)
  expect printed.contains("FAILED at 30.0,9.5: trailer 1 hits trailer 3\n")
  expect printed.starts_with("""
    == Rig double ==

           |                              ::
           |                              X:
           |                            ..::
           |                         ...::::
         0 |............::::::::::::::::::
           +---|---------|---------|--------

    """)
}

test "a rig is trapped if its only exit brings its trailers 1 cm apart" {
  printed = report_on(
    close_double + """
      slot S at 0,0 heading south length 28 width 4
      entry back for S from 0,30 heading north
        reverse park
      exit right for S
        forward radius 7 0,36 40,36
      """
  )
  expect printed.contains("FAILED at 8.4,36.2: trailer 1 hits trailer 3\n")
  expect printed.ends_with("double  usable   0 of 1\ndouble  trapped  1 of 1  S\n")
}

test "a truck can back into the trailer behind its dolly" {
  printed = report_on("""
    rig full
      tractor wheelbase 5 width 2.5 front 1.3 rear 2.2 steering 45
      trailer wheelbase 2.4 width 2.4 front 0 rear 0.5 hitch -1.6 fold 80
      trailer wheelbase 5 width 2.5 front 1.2 rear 1.2 hitch 0 fold 80
    route back from 0,0 heading east
      reverse radius 7 -30,0 -30,-25
    """)
  expect printed.contains("FAILED at -17.7,0.5: tractor hits trailer 2\n")
}

test "a lowboy's neck passes over its tractor" {
  printed = report_on("""
    rig lowboy
      tractor wheelbase 5 width 2.5 front 1.2 rear 1.5 steering 45
      trailer wheelbase 4 width 2.5 front 0.3 rear 0.8 hitch 0.2 fold 75
      trailer wheelbase 12 width 2.6 front 1 rear 1.5 hitch 1.6 fold 75
    route turn from 0,0 heading east
      forward 30,0 30,30
    """)
  expect printed.contains("route turn     23.7°  18.4° 36.3°  all over 2.00\n")
}

test "a rig hits a post or itself, whichever comes first" {
  (at, failure) = each(
    ("12,0", "11.9,0.0: tractor hits post lamp"),
    ("12,18", "30.0,9.5: trailer 1 hits trailer 3"),
  )
  printed = report_on("{close_double}{u_turn}post lamp at {at} radius 0.1")
  expect printed.contains("FAILED at {failure}\n")
}

test "with nothing near, the room is the margin plus 2 m, though a rig's own bodies are closer" {
  route = "route u-turn from 0,0 heading east\nforward radius 30 40,0 40,60 0,60"
  expect report_on("margin 1\n{close_double}{route}")
    .contains("route u-turn      8.0°  16.9° 6.4° 18.4°  all over 3.00\n")
}

test "the room with nothing near is rounded down, and anything closer is listed" {
  (y, room) =
    each(("3.6", "all over 2.15"), ("3.4265", "all over 2.15"), ("3.4255", "2.15 post lamp"))
  printed = report_on("""
    margin 0.155
    post lamp at 10,{y} radius 0
    rig truck
      tractor wheelbase 6 width 2.5 front 1.2 rear 0.9 steering 42
    route by from 0,0 heading east
      forward 20,0
    """)
  expect printed.contains("route by      0.0°         {room}\n")
}

test "a gate is drawn, and is in the legend" {
  printed = report_on("{van}fence f 0,0 10,0\ngate g at 20,0 heading north width 20")
  expect printed.contains("0 |##########=====================\n")
  expect printed.contains("\n# fence    = gate    O post    % parked trailer    + usable slot")
}

test "a gate's ends are posts, and it cuts no gap in a fence" {
  (lines, row) = each(
    ("gate g at 10,0 heading east width 3.001", "0.48 gate g"),
    ("gate g at 10,0 heading west width 3.001 only in", "0.48 gate g"),
    ("gate g at 10,2 heading east width 3", "FAILED at 10.0,0.5: tractor hits gate g"),
    ("gate g at 10,0 heading east width 9\nfence f 10,-9 10,9", "tractor hits fence f"),
  )
  expect report_on("{van}route r from 0,0 heading east\nforward 20,0\n{lines}").contains("{row}\n")
}

test "with gates, a slot is usable only by a way in through one and a way out through one" {
  expect failures_in(report_on(gated_yard)) == [
    "A2 exit to-aisle FAILED at 105.0,20.0: the rig doesn't leave by a gate",
    "A3 exit half-out FAILED at 128.0,20.0: the rig doesn't leave by a gate",
    "A4 exit wrong-way FAILED at 0.0,20.9: tractor is too close to gate west",
    "A5 entry from-aisle FAILED at 51.8,-1.6: the rig doesn't come in by a gate",
    "A6 entry nose-over FAILED at 55.8,-1.6: the rig doesn't come in by a gate",
    "A7 entry wrong-way FAILED at 120.0,21.3: tractor is too close to gate east",
  ]
}

test "a gate only counts if the rig goes the whole way through it" {
  yard_by = """
    slot A at 30,0 heading east length 8 width 4
    entry e for A from 0,0 heading east
      forward park
    exit x for A
      reverse 0,0

    """
  (gates, verdict) = each(
    ("gate g at 5,0 heading east width 9", "usable"),  // The bumper is just on the line.
    ("gate g at 4.99,0 heading east width 9", "unreachable"),
    ("gate g at 9,0 heading west width 9", "unreachable"),
    ("gate g at 9,9 heading east width 9", "unreachable"),
    ("gate g at 9,-9 heading east width 9", "unreachable"),
    ("gate g at 50,0 heading east width 9", "unreachable"),
    ("gate g at 9,0 heading east width 9 only in", "trapped"),
    ("gate g at 9,0 heading east width 9 only out", "unreachable"),
    ("gate g at 9,9 heading east width 9\ngate h at 3,0 heading east width 9", "unreachable"),
    ("gate g at 9,9 heading east width 9\ngate h at 9,0 heading east width 9", "usable"),
  )
  expect summary_in(report_on(van + yard_by + gates)).last() == "van {verdict} 1 of 1 A"
}

test "--summary prints just the last section" with scenarios {
  with_tool(() => {
    printed = run_command("--summary", input: gated_yard).stdout
    expect run_command("", input: gated_yard).stdout.ends_with("\n\n{printed}")
    expect printed == """
      == Slots ==

      Rig         Verdict       Count  Slots
      sleeper-53  usable       1 of 8  A1
      sleeper-53  trapped      3 of 8  A2 A3 A4
      sleeper-53  unreachable  3 of 8  A5 A6 A7
      sleeper-53  untried      1 of 8  A8

      """
  })
}

test "--find needs a gate in and a gate out" with scenarios {
  gate = "gate west at -40,20 heading east width 12"
  input = yard + each("", "{gate} only in", "{gate} only out")
  with_tool(() => {
    expect run_command("--find", input: input)
      == refusal(2, "--find needs a plan with a gate in and a gate out")
  })
}

test "an exit has to end wholly outside the gate that it went out by" {
  (end, verdict) = each(("-6.02", "usable"), ("-5.98", "trapped"))
  printed = report_on(
    van + """
      gate g at -1,0 heading east width 9
      slot A at 30,0 heading east length 8 width 4
      entry e for A from -9,0 heading east
        forward park
      exit x for A
        reverse {end},0
      """
  )
  expect summary_in(printed).last() == "van {verdict} 1 of 1 A"
}

const gates_yard: [u8] = embed "../examples/gates.yard"

test "the example for --find has a gate each way" {
  var plan = parser.parse(gates_yard)
  expect ask_for_search(edit plan) succeeds
}

const lane = "route lane from 0,0 heading east\nforward 40,0\n"

// With --brief, the report has to differ in just these ends of rows.
fn expect_shortened(plan: Str, options: Str, ends: [(Str, Str)]) {
  var expected = run_command(options, input: plan).stdout
  for (full, brief) in ends {
    expect expected.contains("  {full}\n")
    expected = expected.replace("  {full}\n", "  {brief}\n")
  }

  expect run_command("--brief {options}", input: plan)
    == CommandResult { exit_code: 0, stdout: expected }
}

test "--brief gives a route's tightest clearance, or says that nothing is near" with scenarios {
  (things, full, brief) = each(
    (
      "margin 0.15\nfence wall 10,-2.5 35,-2.5\n"
        + "post lamp at 20,1.85 radius 0.1\npost sign at 30,3 radius 0",
      "0.43 post lamp, 1.18 fence wall, 1.68 post sign",
      "0.4 post lamp",
    ),
    ("margin 0.3\npost far at 20,9 radius 0.1", "all over 2.30", "all over 2.3"),
    (
      "gate main at 20,0 heading east width 4.08\npost lamp at 30,-3 radius 0.2",
      "0.72 gate main, 1.48 post lamp",
      "0.7 gate main",
    ),
  )
  with_tool(() => expect_shortened(sleeper + lane + things, "--width 30", [(full, brief)]))
}

test "--brief leaves the row of a maneuver that failed as it is" with scenarios {
  things = "margin 0.1\nfence wall 10,-2.33 35,-2.33\npost lamp at 20,1.35 radius 0.1"
  failure = "FAILED at 19.9,1.3: tractor is too close to post lamp"
  with_tool(() => {
    ends = [("0.23 post lamp, 1.31 fence wall", "0.2 post lamp"), (failure, failure)]
    expect_shortened(van + sleeper + lane + things, "--width 30", ends)
  })
}

test "--brief shortens entries and exits, and a tie goes to what's listed first" with scenarios {
  plan = sleeper + """
    margin 0.15
    row A count 3 step 4.08,0 at 0,0 heading south length 17 width 4.08
    fence back -6,-17.72 14,-17.72
    entry back-in for A2 from @0,25 heading north
      reverse park
    exit pull-out for A2
      forward @0,30
    """
  options = each("--width 30", "--rig sleeper-53 --slot A2")
  with_tool(() => {
    expect_shortened(plan, options, [
      ("0.71 slot A1, 0.71 slot A3, 1.12 fence back", "0.7 slot A1"),
    ])
  })
}

test "--brief rounds down where the nearest tenth is more room than there is" with scenarios {
  (things, full, brief) = each(
    ("post p at 20,1.4805 radius 0", "0.46 post p", "0.4 post p"),
    ("post p at 20,1.9905 radius 0", "0.97 post p", "0.9 post p"),
    ("post p at 20,1.0905 radius 0", "0.07 post p", "0.0 post p"),
    ("margin 0.15\npost p at 20,3.1805 radius 0", "all over 2.15", "all over 2.1"),
  )
  with_tool(() => expect_shortened(van + lane + things, "", [(full, brief)]))
}

test "--brief names the closer of two obstacles that read the same" with scenarios {
  plan = van + lane + "post far at 10,1.4515 radius 0\npost near at 20,1.4505 radius 0"
  with_tool(() => expect_shortened(plan, "", [("0.43 post near, 0.43 post far", "0.4 post near")]))
}

test "--brief makes no difference to --summary, and is in the help" with scenarios {
  with_tool(() => {
    expect_shortened(yard, "--summary", [])
    expect run_command("--help").stdout.contains("\n  --brief ")
  })
}

test "close waypoints at a leg's end don't take a rig round a post, or into a fence" {
  plan = sleeper + """
    margin 0.15
    slot A at 0,0 heading west length 17 width 4
    slot B at 0,20 heading west length 17 width 4
    post lamp at 46,-0.8 radius 0.1
    fence left 5,22 60,22
    fence right 5,18 60,18
    entry in for A,B from @25,0 heading east
      reverse park
    exit out for A
      forward 40,0 40.02,0.01
    exit trace for B
      forward 10,20.02 20,19.97 30,20.01 38,20 39.5,20.02 39.9,19.98 40,20.02
    """
  expect summary_in(report_on(plan))
    == ["sleeper-53 usable 1 of 2 B", "sleeper-53 trapped 1 of 2 A"]
}

test "a waypoint that's 4 cm off center, just before park, doesn't cost a slot" {
  plan = sleeper + """
    margin 0.15
    row A count 3 step 4.62,0 at 0,0 heading 60 length 17 width 4
    entry in for A2 from @-15,-25.98 heading 240
      reverse @6.8,11.7 park
    exit out for A2
      forward @-15,-25.98
    """
  expect summary_in(report_on(plan))
    == ["sleeper-53 usable 1 of 3 A2", "sleeper-53 untried 2 of 3 A1 A3"]
}

// The yard is L-shaped, and its southeast wing is behind the line of the main gate.
const wing_yard = sleeper + """
  margin 0.15
  fence north 120,25 120,70 0,70 0,-40 200,-40 200,10 177,10
  fence south 153,10 120,10 120,13
  gate main at 120,19 heading west width 12
  gate side at 165,10 heading south width 24
  row A count 4 step 0,5 at 25,14 heading west length 17 width 4
  entry street for A1,A2,A4 from 150,19 heading east
    reverse 90,19 @25,0 park

  """

test "a rig that noses out of a gate, and starts or ends in the yard, hasn't used it" {
  plan = wing_yard + """
    entry wing for A3 from 160,-15 heading west
      forward 60,-15 60,19 122,19
      reverse 90,19 @25,0 park
    exit shuffle for A1,A3
      forward @25,0 90,19 125,19
      reverse 80,19
      forward 150,19
    exit wing for A2
      forward @25,0 90,19 122,19
      reverse 50,19
      forward 85,19 100,-15 160,-15
    exit side for A4
      forward @25,0 90,19 170,19 170,-25
    """
  printed = report_on(plan)
  expect failures_in(printed) == [
    "A2 exit wing FAILED at 160.0,-15.0: the rig doesn't leave by a gate",
    "A3 entry wing FAILED at 23.4,24.0: the rig doesn't come in by a gate",
    "A4 exit side FAILED at 170.0,-25.0: the rig doesn't leave by a gate",
  ]

  expect summary_in(printed) == [
    "sleeper-53 usable 1 of 4 A1",
    "sleeper-53 trapped 2 of 4 A2 A4",
    "sleeper-53 unreachable 1 of 4 A3",
  ]
}

test "an exit hasn't left if it ends with its nose back in by another gate" {
  (y, usable) = each(("17.5", "usable 1 of 4 A1"), ("13", "usable 0 of 4"))
  plan = "{wing_yard}exit side for A1\nforward @25,0 90,19 135,19 135,50 165,50 165,{y}"
  expect summary_in(report_on(plan))[0] == "sleeper-53 {usable}"
}

test "in a 200 m yard, a trapped slot isn't drawn as usable, nor a usable one as not" {
  trapped = each("A1", "A2")
  others = ["A1", "A2", "A3", "A4", "A5", "A6"].filter(name => name != trapped).join(",")
  plan = sleeper + """
    fence yard 0,0 0,60 200,60 200,0
    row A count 6 step 0,3.66 at 100,10 heading east length 17 width 3.66
    entry in for A from @-25,0 heading west
      reverse park
    exit out for {others}
      forward @-30,0
    """
  rows = report_on(plan, 100).lines()[10..15]
  expect rows.map(row => row[58..68])
    == ["+++A6+++++", "+++A5+++++", "+++A4+++++", "+++A3+++++", "---{trapped}-----"]
}

test "a fence doesn't cut A21 down to A2" {
  plan = sleeper + """
    fence yard 0,40 0,-18 105.03,-18 105.03,40
    row A count 21 step 3.66,0 at 30,0 heading south length 17 width 3.66
    """
  expect report_on(plan, 100)
    .contains(" A1--A2-A3-A4--A5-A6-A7--A8-A9-A10-A11A12A13-A14A15A16-A17A18A19A20---#\n")
}
