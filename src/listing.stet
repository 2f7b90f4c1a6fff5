// The table of one rig's maneuvers, with their clearances or why they failed.
import unicode
import ./clearance { Millimeters }
import ./maneuvers { Clearance, Fault, Maneuver, listed_range_mm }
import ./rigs { Rig }
import ./survey { Check, Visit }

// A brief row gives only its tightest clearance, in tenths of a meter.
pub type Detail = full | brief

pub type Listing { margin: Millimeters, detail: Detail, rows: List<List<Text>> = [] }

pub fn Listing.new(margin: Millimeters, detail: Detail) -> Listing { Listing { margin, detail } }

pub fn Listing.add_through_route(edit self, maneuver: Maneuver) { @add("-", "route", maneuver) }

pub fn Listing.add_slot(edit self, slot: Str, check: Check) {
  for visit in check.drawn {
    @add_visit(slot, visit)
    if visit.entry.has_passed() and visit.exits.is_empty() {
      @rows.push([slot, "exit", "", "", "FAILED: the plan gives no exit"])
    }
  }

  found = check.found else return
  for visit in found { @add_visit(slot, visit) }
  match check.verdict {
    :trapped => @rows.push([slot, "exit", "", "", "no exit found"])
    :unreachable => @rows.push([slot, "entry", "", "", "no entry found"])
    :usable | :untried => {}
  }
}

fn Listing.add_visit(edit self, slot: Str, visit: Visit) {
  @add(slot, "entry", visit.entry)
  for exit in visit.exits { @add(slot, "exit", exit) }
}

pub fn Listing.text(self) -> Text {
  if @rows.is_empty() { return "There are no routes to try.\n" }
  var rows: List<List<Text>> = [["Slot", "Maneuver", "Steering", "Hitch", "Clearances (m)"]]
  rows.extend(@rows)
  unicode.format_table(rows, [:left, :left, :right, :right])
}

fn Listing.add(edit self, slot: Str, kind: Str, maneuver: Maneuver) {
  name = "{kind} {maneuver.route}"
  track = maneuver.track
  match maneuver.outcome {
    :passed(clearances) => {
      hitches = track.peak_hitch_angles().map(degrees).join(" ")
      room = describe_room(clearances, @margin, @detail)
      @rows.push([slot, name, degrees(track.peak_steering()), hitches, room])
    }
    :failed(failure) => {
      place = "{tenths(failure.at.x)},{tenths(failure.at.y)}"
      @rows.push([slot, name, "", "", "FAILED at {place}: {describe(failure.fault, track.rig)}"])
    }
  }
}

fn describe_room(clearances: [Clearance], margin: Millimeters, detail: Detail) -> Text {
  // A brief row names the first obstacle, which is the closest, and no other.
  claim if detail is :brief and clearances.first() is some(first) {
    result == "{meters(first.millimeters, detail)} {first.obstacle}"
  }

  if clearances.is_empty() { return "all over {meters(margin + listed_range_mm, detail)}" }
  shown = match detail {
    :full => clearances
    :brief => clearances[..1]
  }

  shown.map(found => "{meters(found.millimeters, detail)} {found.obstacle}").join(", ")
}

fn describe(fault: Fault, rig: Rig) -> Text {
  match fault {
    :overrun(:steering(needed)) =>
      "needs {degrees(needed)} of steering or more, and has {limit(rig.steering_limit)}"
    :overrun(:hitch(trailer)) =>
      "{body_name(rig, trailer + 1)} folds past {limit(rig.trailers[trailer].hitch_limit)}"
    :lost(:doubles_back) => "the route doubles back, or is in the wrong gear"
    :lost(:strays) => "the rig can't keep to the route"
    :too_close(found) if found.millimeters <= 0 =>
      "{body_name(rig, found.body)} hits {found.obstacle}"
    :too_close(found) => "{body_name(rig, found.body)} is too close to {found.obstacle}"
    :hits_itself(hit) => "{body_name(rig, hit.front)} hits {body_name(rig, hit.back)}"
    :starts_in_slot => "the rig starts in the slot"
    :not_parked(body) => "{body_name(rig, body)} doesn't end inside the slot"
    :still_in_slot => "the rig doesn't get clear of the slot"
    :misses_gates(:inward) => "the rig doesn't come in by a gate"
    :misses_gates(:outward) => "the rig doesn't leave by a gate"
  }
}

fn body_name(rig: Rig, body: Int) -> Text {
  if body == 0 { "tractor" } else if rig.trailers.size == 1 { "trailer" } else { "trailer {body}" }
}

// Rounds down, so that a clearance is never overstated, as it could be by the nearest tenth.
fn meters(millimeters: Int, detail: Detail) -> Text {
  require millimeters >= 0

  match detail {
    :full => "{millimeters / 1000}.{(millimeters % 1000 / 10).zero_pad(2)}"
    :brief => "{millimeters / 1000}.{millimeters % 1000 / 100}"
  }
}

// Rounds up, so that an angle just past a limit doesn't read as the limit.
fn degrees(radians: F64) -> Text {
  "{tenths((radians.to_degrees() * 10.0).round_to(9).ceil() / 10.0)}°"
}

// Rounds down, so that a rig is never said to have more than it has.
fn limit(radians: F64) -> Text {
  "{tenths((radians.to_degrees() * 10.0).round_to(9).floor() / 10.0)}°"
}

// Adding zero turns -0.0 into 0.0.
fn tenths(number: F64) -> Text { (number.round_to(1) + 0.0).to_fixed(1) }

expect meters(1099, :full) == "1.09" and meters(1099, :brief) == "1.0"
expect degrees(F64(42).to_radians()) == "42.0°" and degrees(42.001.to_radians()) == "42.1°"
expect tenths(-0.01) == "0.0"
