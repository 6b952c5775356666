// A slow, plain version of the whole command, written from README.md, NOTES.md and lostcore.h. It
// uses none of the program's code, so that one slip can't change both.

// testdata/no_default.rules has the same rules as testdata/site.rules, but only for those `listed`.
pub table Rock | code: Str | is_odd: Bool | is_listed: Bool | weight: Int | halves_above: Int
    | most: Int? {
  coal      | "Coal" | false | true  | 6 | 1 | none
  sandstone | "SST"  | false | true  | 1 | 0 | none
  capitals  | "COAL" | false | true  | 6 | 1 | none
  clay      | "CLAY" | false | false | 3 | 2 | none
  shale     | "sh"   | false | false | 2 | 0 | 150
  granite   | "GR"   | false | false | 0 | 0 | none
  doubtful  | "SST?" | true  | false | 0 | 0 | none
  blank     | ""     | true  | false | 0 | 0 | none
}

pub data BoxedBlock { box: Int, position: Int, depth: Int }

// `blocks_before` is how many blocks lie before it in the boxes.
pub data BoxedPiece {
  box: Int,
  position: Int,
  length: Int,
  rock: Rock,
  blocks_before: Int,
  fits: Bool = false,
  lost_above: Int = 0,
  lost_below: Int = 0,
}

// Both lists are in the order of the boxes.
pub data Boxes { blocks: List<BoxedBlock> = [], pieces: List<BoxedPiece> = [] }

// `rows` is the table without its header.
pub data Expected { rows: Text = "", log: List<Text> = [], exit_code: u8 = 0 }

data Fault { name: Text, reason: Text }

// A place for loss. `core_above` is the measured length of the run's pieces above it.
data Place { core_above: Int, is_open: Bool, logged: Int, lost: Int = 0 }

pub fn expected(
  boxes: Boxes,
  has_default_rule: Bool,
  least: Int,
  most: Int,
  min_gap: Int = 0,
) -> Expected {
  var expected = Expected {}, corrected = 0, flagged = 0, lost = 0, expansion = 0
  runs = max(boxes.blocks.size - 1, 0)
  expected.log += boxes.overlaps()
  expected.add_strays(boxes.after_block(0), "before the first block")
  for number in 1..=runs {
    (top, bottom) = (boxes.blocks[number - 1], boxes.blocks[number])
    pieces = boxes.after_block(number)
    place = "run {number} (box {top.box}, {top.depth} to {bottom.depth} mm)"
    measured = pieces.sum(piece => piece.length)
    shortfall = bottom.depth - top.depth - measured
    places = boxes.places(number)
    rest = shortfall - places.sum(each_place => each_place.logged)
    refusal = boxes.disorder(number)
      else marks_conflict(pieces, places, max(shortfall, 0))
      else if rest > 0 { library_refusal(pieces, has_default_rule) } else { none }

    if refusal is some(why) {
      expected.add_uncorrected("{number}", pieces, why.name, "{place}: {why.reason}")
      continue
    }

    corrected += 1
    var alone = Expected {}
    if shortfall > 0 {
      lost += shortfall
      settled = without_small_gaps(with_loss(places, pieces, rest), min_gap)
      alone.add_short_run(number, top.depth, pieces, settled)
    } else {
      expansion -= shortfall
      alone.add_full_run(number, top.depth, bottom.depth, pieces)
    }

    // A flag changes nothing in a row but its last cell.
    flag = recovery_flag(measured, bottom.depth - top.depth, least, most)
      else broken_fit(places, shortfall)

    for row in alone.rows.lines() { expected.rows += "{row}{flag?.name else ""}\n" }
    if flag is some(why) {
      flagged += 1
      expected.log.push("reconcile: flagged: {place}: {why.reason}")
      expected.exit_code = 1
    }
  }

  if boxes.blocks.size > 0 {
    expected.add_strays(boxes.after_block(boxes.blocks.size), "after the last block")
  }

  var amounts = "{lost} mm of lost core and {expansion} mm of expansion"
  if flagged > 0 {
    amounts += ", and flagged {flagged.with_noun("run", "runs")}"
  }

  expected.log.push("reconcile: corrected {corrected} of {runs} runs, with {amounts}")
  expected
}

fn Boxes.overlaps(self) -> List<Text> {
  @pieces.filter_map(piece => {
    positions = @blocks.filter(block => block.box == piece.box).map(block => block.position)
      + @pieces.filter(other => other.box == piece.box).map(other => other.position)
    next = try positions.filter(position => position > piece.position).min()
    if F64(piece.position + piece.length - next) <= F64(piece.length) / 2.0 { return none }
    "reconcile: the piece in box {piece.box} at {piece.position} mm overlaps the piece or block at {next} mm"
  })
}

// Blocks are counted from 1 here.
fn Boxes.after_block(self, number: Int) -> List<BoxedPiece> {
  @pieces.filter(piece => piece.blocks_before == number)
}

// Of the runs that one conflicts with, it names the shallowest later one, or else the deepest.
fn Boxes.disorder(self, number: Int) -> Fault? {
  if @other_disorder(number) is some(fault) { return fault }

  var later = List<Int>(), earlier = List<Int>()
  for other in 1..@blocks.size {
    if @other_disorder(other) is not none { continue }
    if other > number and @blocks[other].depth < @blocks[number].depth { later.push(other) }
    if other < number and @blocks[other].depth > @blocks[number].depth { earlier.push(other) }
  }

  if later.min_by(other => @blocks[other].depth) is some(other) {
    return out_of_order("run {other} is later in the boxes, but shallower")
  }

  other = try earlier.max_by(run => @blocks[run].depth)
  out_of_order("run {other} is earlier in the boxes, but deeper")
}

fn out_of_order(reason: Str) -> Fault {
  Fault { name: "blocks_out_of_order", reason: "blocks out of order: {reason}" }
}

fn Boxes.other_disorder(self, number: Int) -> Fault? {
  depths = @blocks.map(block => block.depth)
  (top, bottom) = (depths[number - 1], depths[number])
  var same_runs = 0
  for i in 1..depths.size {
    if depths[i - 1] == top and depths[i] == bottom { same_runs += 1 }
  }

  var doubtful = List<Int>()
  for i in 1..depths.size {
    if depths[i - 1] == depths[i] and not @after_block(i).is_empty() { doubtful.push(depths[i]) }
  }

  reason: Text = if [top, bottom].first_where(depth => doubtful.has(depth)) is some(depth) {
    "there's core between two blocks at {depth} mm"
  } else if bottom <= top {
    "the bottom one is no deeper than the top"
  } else if depths.filter(depth => top < depth < bottom).min() is some(inside) {
    "it would cross the one at {inside} mm"
  } else if same_runs > 1 {
    "another run has the same depths"
  } else {
    return none
  }

  out_of_order(reason)
}

fn recovery_flag(measured: Int, length: Int, least: Int, most: Int) -> Fault? {
  percent = F64(100 * measured) / F64(length)
  words = "its pieces measure {measured} mm, so recovery is"
  if percent < F64(least) {
    Fault { name: "low_recovery", reason: "{words} under {least}%" }
  } else if percent > F64(most) {
    Fault { name: "high_recovery", reason: "{words} over {most}%" }
  } else {
    none
  }
}

fn Boxes.places(self, number: Int) -> List<Place> {
  pieces = @after_block(number)
  onward = @pieces.filter(piece => piece.blocks_before >= number)
  var places = List.filled_by(pieces.size + 1, i => Place {
    core_above: pieces[..i].sum(piece => piece.length),
    is_open: i == onward.size or not onward[i].fits,
    logged: 0,
  })

  for i, piece in pieces {
    places[i].logged += piece.lost_above
    places[i + 1].logged += piece.lost_below
  }

  places
}

fn marks_conflict(pieces: [BoxedPiece], places: [Place], shortfall: Int) -> Fault? {
  logged = places.sum(place => place.logged)
  reason: Text = if places.find_where(place => place.logged > 0 and not place.is_open) is some(i) {
    piece = if i > 0 and pieces[i - 1].lost_below > 0 { pieces[i - 1] } else { pieces[i] }
    "the piece in box {piece.box} at {piece.position} mm logs loss at a fit"
  } else if logged > shortfall {
    "{logged} mm of loss is logged, but the shortfall is {shortfall} mm"
  } else {
    return none
  }

  Fault { name: "marks_conflict", reason: "marks conflict: {reason}" }
}

fn broken_fit(places: [Place], shortfall: Int) -> Fault? {
  if shortfall <= 0 or places.any(place => place.is_open) { return none }
  reason = "it has no open place, so {shortfall} mm of lost core breaks the fit at its bottom"
  Fault { name: "broken_fit", reason }
}

// The library stops at the first piece that it can't look up.
fn library_refusal(pieces: [BoxedPiece], has_default_rule: Bool) -> Fault? {
  var codes = List<Text>()
  for piece in pieces { codes.push_unique("\"{piece.rock.code}\"") }

  for piece in pieces {
    if piece.rock.is_odd {
      reason = "the rules library failed on the rock codes {codes.join(", ")}"
      return Fault { name: "library_failed", reason }
    }

    if not piece.rock.is_listed and not has_default_rule {
      reason = "there's no rule for the rock code \"{piece.rock.code}\""
      return Fault { name: "no_rule", reason }
    }
  }

  none
}

fn Expected.add_strays(edit self, pieces: [BoxedPiece], place: Str) {
  first = pieces.first() else return
  count = pieces.size.with_noun("piece", "pieces")
  report = "{count} {place}, from box {first.box} at {first.position} mm"
  @add_uncorrected("", pieces, "outside_blocks", report)
}

fn Expected.add_uncorrected(edit self, run: Str, pieces: [BoxedPiece], problem: Str, report: Str) {
  for piece in pieces { @rows += "{run},uncorrected,{piece.cells()},,,,,{problem}\n" }
  @log.push("reconcile: not corrected: {report}")
  @exit_code = 1
}

// `rest` is the loss that wasn't logged.
fn with_loss(take places: List<Place>, pieces: [BoxedPiece], rest: Int) -> List<Place> {
  // Each of these counts as one piece, and is the places above and below it.
  var joined = List<(Int, Int)>()
  for i, piece in pieces {
    if i > 0
        and piece.fits
        and piece.rock.code.upper_ascii() == pieces[i - 1].rock.code.upper_ascii() {
      joined[joined.size - 1].1 += 1
    } else {
      joined.push((i, i + 1))
    }
  }

  weights = joined.map(((upper, _)) => pieces[upper].rock.weight)
  for i, (upper, lower) in joined {
    rock = pieces[upper].rock
    due = share_of(rest, weights, i)
    share = min(due, rock.most else due)
    above = share * rock.halves_above / 2
    places[upper].lost += above
    places[lower].lost += share - above
  }

  bottom = pieces.size
  places[bottom].lost += rest - places.sum(place => place.lost)

  open = List.filled_by(places.size, i => i).filter(i => places[i].is_open)
  for i in 0..places.size {
    nearest =
      open.min_by(other => ((places[other].core_above - places[i].core_above).abs(), -other))
    moved = replace(edit places[i].lost, 0)
    places[nearest else bottom].lost += moved
  }

  for edit place in places { place.lost += place.logged }
  places
}

fn without_small_gaps(take places: List<Place>, min_gap: Int) -> List<Place> {
  gaps = List.filled_by(places.size, i => i).filter(i => places[i].lost > 0)
  for n in 1..gaps.size {
    if places[gaps[n - 1]].is_too_short(min_gap) {
      moved = replace(edit places[gaps[n - 1]].lost, 0)
      places[gaps[n]].lost += moved
    }
  }

  if gaps.last() is some(last)
      and places[last].is_too_short(min_gap)
      and places[..last].find_last_where(place => place.lost > 0) is some(above) {
    moved = replace(edit places[last].lost, 0)
    places[above].lost += moved
  }

  places
}

fn Place.is_too_short(self, min_gap: Int) -> Bool { @lost < min_gap and @logged == 0 }

fn Expected.add_short_run(edit self, run: Int, top: Int, pieces: [BoxedPiece], places: [Place]) {
  var reached = top
  for i, place in places {
    @add_lost(run, reached, reached + place.lost, place.logged)
    reached += place.lost
    if pieces.get(i) is some(piece) {
      @add_piece(run, piece, reached, reached + piece.length)
      reached += piece.length
    }
  }
}

fn Expected.add_full_run(edit self, run: Int, top: Int, bottom: Int, pieces: [BoxedPiece]) {
  lengths = pieces.map(piece => piece.length)
  var reached = top
  for i, piece in pieces {
    end = reached + share_of(bottom - top, lengths, i)
    @add_piece(run, piece, reached, end)
    reached = end
  }
}

// Divides `whole` by weight, with each boundary rounded down, and returns one share.
fn share_of(whole: Int, weights: [Int], i: Int) -> Int {
  if weights[i] == 0 { return 0 }
  whole * weights[..i + 1].sum() / weights.sum() - whole * weights[..i].sum() / weights.sum()
}

fn Expected.add_piece(edit self, run: Int, piece: BoxedPiece, top: Int, bottom: Int) {
  length = bottom - top
  @rows += "{run},piece,{piece.cells()},{top},{bottom},{length},{piece.length - length},\n"
}

fn Expected.add_lost(edit self, run: Int, top: Int, bottom: Int, logged: Int) {
  measured = if logged > 0 { "{logged}" } else { "" }
  if top < bottom {
    @rows += "{run},lost,,,,{measured},{top},{bottom},{bottom - top},,\n"
  }
}

fn BoxedPiece.cells(self) -> Text { "{@box},{@position},{@rock.code},{@length}" }
