// The edit that puts a tee on a pipe.
part of merge

// A new tee is just where it was measured, or else the pipe on both sides of it is disputed.
spec fn is_placed(was: Diagram, now: Diagram, split: SplitPipe, outcome: Outcome) -> Bool {
  if outcome.pieces is some([first, second]) {
    outcome.pipe is some(pipe)
      and outcome.at is some(at)
      and now.pipes.row(first) is some(before)
      and now.pipes.row(second) is some(after)
      and before.route.length == at
      and before.route.to == split.node
      and after.route.from == split.node
      and (is_same_point(was, Point { pipe: split.pipe, at: split.at }, Point { pipe, at })
        or now.has_disputed_pipe(first) and now.has_disputed_pipe(second))
  }
}

// A tee that's measured on a rerouted pipe contests the reroute. So it's drawn on the old route
// too, which may have been rerouted in its turn. The outcome says where it is on the new one.
fn split_pipe(edit diagram: Diagram, split: SplitPipe) -> Outcome {
  claim if succeeds { is_placed(old diagram, diagram, split, result) }

  (outcome, spot) = draw_tee(edit diagram, split)
  var measured = spot.estimate?.measured
  while measured is some(Point { pipe, at }) {
    invariant is_placed(old diagram, diagram, split, outcome)

    old_route = diagram.former_pipes.get(pipe)?.restored_as else diagram.restore_old_route(pipe)
    on_old_route = lineage.family(diagram, old_route, with_rejected: false)
    dispute_all(edit diagram, on_old_route, :estimated_place)
    (_, drawn) = draw_tee(edit diagram, SplitPipe { pipe: old_route, at, node: split.node })
    if outcome.pieces?.has(drawn.pipe) == true { panic("an old route shares no piece with a new") }
    measured = drawn.estimate?.measured
  }

  outcome
}

// Puts the tee on the one pipe that its point leads to, and also returns that spot.
fn draw_tee(edit diagram: Diagram, split: SplitPipe) -> (Outcome, Spot) {
  claim if succeeds { is_placed(old diagram, diagram, split, result.0) }
  claim if succeeds { diagram.keeps_other_pipes_of(old diagram, result.1.pipe) }

  spot = find_spot(diagram, split.pipe, split.at)
  meeting = lineage.meeting_at(diagram, spot)
  place_doubt = restore_place(edit diagram, spot)
  prove if spot.estimate is not none { diagram.has_disputed_pipe(spot.pipe) }

  sides = lineage.find_node(diagram, spot, split.node)
  pieces: Pieces? = if joined_to_node(diagram, spot, sides, meeting.past) is some(between) {
    for each in between + [spot.pipe] { note_report(edit diagram, each) }
    none
  } else {
    cut_in(edit diagram, spot, meeting, split.node)
  }

  past_doubt = report_tee_on(edit diagram, meeting.past)
  loop_doubt = if pieces is some(new) { dispute_loops(edit diagram, sides, new) } else { none }

  // An outcome has only one reason, which is the first of these.
  doubt = loop_doubt else place_doubt else past_doubt
  if pieces is none and doubt is none { return (Outcome { effect: :unchanged }, spot) }
  names: List<Text>? = pieces.map(it => [it.first, it.second])
  (Outcome { ..landed(split.pipe, spot, doubt), pieces: names }, spot)
}

// Brings back the pipe that a tee is on, or all of the new route if its place there is estimated.
// Returns why that's disputed, if it is.
fn restore_place(edit diagram: Diagram, spot: Spot) -> Reason? {
  claim diagram.keeps_pipes_of(old diagram)

  estimate = spot.estimate else return restore_if_removed(edit diagram, spot.pipe)

  // The tee may be on either side of any valve along the new route.
  new_route = lineage.family(diagram, estimate.new_route, with_rejected: false)
  _ = restore_if_removed(edit diagram, spot.pipe)
  dispute_all(edit diagram, new_route, :estimated_place)
  :estimated_place
}

// Splits the spot's pipe at the node.
fn cut_in(edit diagram: Diagram, spot: Spot, meeting: Meeting, node: Str) -> Pieces {
  claim diagram.keeps_other_pipes_of(old diagram, spot.pipe)

  if spot.is_at_tee { dispute_valves_beside(edit diagram, meeting) }
  if not diagram.nodes.has(node) { diagram.nodes.insert(node, :junction) }
  diagram.split(spot.pipe, spot.at, node)
}

// One tee that's measured twice leaves a loop between the two places. If there's one on either side
// of the new pieces, this disputes it and returns why.
fn dispute_loops(edit diagram: Diagram, sides: lineage.Sides, pieces: Pieces) -> Reason? {
  claim diagram.keeps_pipes_of(old diagram)

  if sides.before is some(between) {
    dispute_present(edit diagram, between + [pieces.first], :two_places)
  }

  if sides.after is some(between) {
    dispute_present(edit diagram, between + [pieces.second], :two_places)
  }

  if sides.before is none and sides.after is none { none } else { :two_places }
}

// Keeps the pieces, or brings them back, as if the tee had been drawn on each. Returns why the
// first that comes back is disputed.
fn report_tee_on(edit diagram: Diagram, pieces: [Text]) -> Reason? {
  claim diagram.keeps_pipes_of(old diagram)

  var first_doubt: Reason? = none
  for piece in pieces {
    // Each tee at one point reports all the pieces there, and writing a row costs more than this.
    if diagram.pipes.read(piece, pipe => pipe.reported) == diagram.revision { continue }

    doubt = report_tee_on_piece(edit diagram, piece)
    first_doubt = first_doubt else doubt
  }

  first_doubt
}

fn report_tee_on_piece(edit diagram: Diagram, piece: Str) -> Reason? {
  claim diagram.keeps_pipes_of(old diagram)

  if diagram.former_pipes.get(piece)?.fate is some(:rerouted(_)) {
    both_routes = lineage.family(diagram, piece, with_rejected: false)
    dispute_all(edit diagram, both_routes, :estimated_place)
    return :estimated_place
  }

  doubt = restore_if_removed(edit diagram, piece)
  note_report(edit diagram, piece)
  doubt
}

// If the node is already at that spot, returns the pipes of no length that lead to it, which come
// from other tees at the same point. Those in `past` count as present, since they're brought back.
fn joined_to_node(diagram: Diagram, spot: Spot, sides: lineage.Sides, past: [Text]) -> List<Text>? {
  length = diagram.pipe(spot.pipe).route.length
  for (side, is_at_end) in [(sides.before, spot.at == 0), (sides.after, spot.at == length)] {
    between = side else continue
    is_joined = is_at_end and between.all(name => {
      diagram.route_of(name)?.length == 0 and (diagram.pipes.has(name) or past.has(name))
    })

    if is_joined { return between }
  }

  none
}

// A new tee has landed on an older one that its author hadn't seen. It may be on any of the pieces
// that meet there, and so on either side of a valve at the end of one, or of one that's yet to
// come.
fn dispute_valves_beside(edit diagram: Diagram, meeting: Meeting) {
  claim diagram.keeps_pipes_of(old diagram)

  points = [meeting.first] + meeting.past.map(pipe => Point { pipe, at: 0 })
  for point in points + meeting.rejected { dispute_former_valves_beside(edit diagram, point) }

  stretches = points.map(it => Stretch { pipe: it.pipe, start: it.at, end: it.at })
  for Stretch { pipe, start, end } in Area { stretches }.current(diagram).area.stretches {
    if start == 0 {
      _ = diagram.pipes.update(pipe, it => { it.tee_at_start = diagram.revision })
    }

    dispute_valves_at(edit diagram, pipe, [start, end])
  }
}

// The same, for a piece that has left the diagram. It may come back with its valves, and so may any
// that has had that end since.
fn dispute_former_valves_beside(edit diagram: Diagram, point: Point) {
  piece = (diagram.former_pipes.get(point.pipe) else return).route
  if 0 < point.at < piece.length { return }
  for name in lineage.family(diagram, point.pipe) {
    route = (diagram.former_pipes.get(name) else continue).route
    if point.at == 0 and route.from == piece.from {
      _ = diagram.former_pipes.update(name, it => { it.tee_at_start = diagram.revision })
      dispute_valves_at(edit diagram, name, [0])
    }

    if point.at == piece.length and route.to == piece.to {
      dispute_valves_at(edit diagram, name, [route.length])
    }
  }
}

fn dispute_valves_at(edit diagram: Diagram, pipe: Str, points: [Meters]) {
  for (id, valve) in diagram.valves_on(pipe) {
    if points.has(valve.at) { diagram.add_valve_dispute(id, :at_a_tee) }
  }
}
