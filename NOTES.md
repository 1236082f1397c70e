# Notes

## Rules that must always hold
1. My plan is never shown as valid while the diagram has an open path from a gas source to my work
   area, or, with two blocks, if the failure of one valve would open one. Disputed pipes count as
   present, and disputed valves count as open.
2. An open path that I'm shown is really open, and a weak path really has just one block. A
   replacement list really isolates my work area, with as many blocks on every path as my plan needs.
3. Splitting a pipe preserves its total length, and merging invents no pipe. No part of a pipe that
   someone drew is in the diagram twice.
4. My offline valve or tee ends up where I measured it, however the pipe has been split since. If
   its place has to be estimated, it's disputed.
5. When two reports conflict, the pipe stays and the valve counts as open, until an engineer settles
   it. If one is a retag or a tee, that holds whichever arrives first. So when a tee and a reroute of
   its pipe cross, both routes stay, disputed.
6. A markup that was acknowledged is never lost, and is merged whole and only once.
7. No part of my work area is quietly dropped. If the pipe that it's on is gone, my plan is invalid
   and says so.
8. A save never replaces a plan other than the one that its author read, and my plan never drops from
   two blocks to one unless a save says so.
9. A retagged valve is still one valve, whichever of its tags I use. A retag never drops a valve from
   my plan or puts a different one in it, even if it crosses someone's markup.
10. No request leaves an admin disabled.

## Other rules
### Markups
- Another markup is news to an author if it's later than their `base_revision`, even if it's their
  own. So one trip is best sent as one markup.
- An edit that makes no sense, such as one past the end of its pipe, refuses its whole markup with
  422. So does a new pipe or a retag that takes a name that a different pipe or valve has ever had.
  No other conflict does.
- Reporting a node, a pipe, a tee, a valve or a reroute just as the diagram has it changes nothing,
  but it contests a removal or a reroute by anyone who hadn't seen that report.
- Nodes of one name are one node. Adding one again changes its kind, but turning a source into
  anything else is `overruled` outside a settlement.
- A settlement's removals and reroutes go through for anything that's in the diagram. Confirming a
  pipe doesn't end its valves' own disputes.

### Tees and valves
- A valve at the very same point as a tee that its author hadn't seen is disputed (`at_a_tee`), on
  whichever piece it is, even one that's out of the diagram when the tee arrives. A valve at the very
  end of a piece is on that side of each tee there that its author had seen.
- Two tees at one point get a pipe of no length between them. The later one, under either name, is a
  report on the pipe that it names, on both sides of that point. It's drawn on the piece before, but a
  piece past it is kept or brought back too, and the outcome is `disputed` if either comes back. So a
  tee at 400 of P1 protects both pieces there, but one at the very end of `P1~1` doesn't protect `P1~2`.
- A valve that's reported in a second place stays in the first, disputed (`two_places`). A tee that
  has two places along one pipe is drawn in both, and what's left of the pipe between them is disputed.
- A tee's outcome gives one reason: `two_places`, or else that of the piece that it's on, or else that
  of a piece past it.

### Removals
- One technician's word removes a pipe or a valve, unless it's disputed or someone has reported on it
  since. Then it stays, disputed (`contested_removal`). So does a pipe if that's true of one of its
  valves, if it's been split or rerouted, or if a valve has been found or retagged on it, wherever that
  valve is now.
- A removed pipe takes its valves with it. It comes back with them, disputed, if someone reports a
  tee or a valve on it, draws it again, reroutes it, or disputes it or one of its valves. Such
  a valve is disputed if it's found on another pipe by anyone who hadn't seen the removal.
- A removed valve comes back, disputed, if someone disputes it. Removing it again changes nothing,
  but it's disputed if it's then inserted by anyone who hadn't seen that report.

### Reroutes
- A valve on a pipe that's been rerouted goes the same share of the way along the new route, and is
  disputed (`estimated_place`). So is each valve that a reroute doesn't list. Neither contests it.
- A tee on such a pipe contests the reroute, whoever made it. It's placed on the new route as a valve
  is, which is what its outcome gives, and it's also drawn on the old route, where it was measured.
  All of both routes comes back, disputed (`estimated_place`), including any part that's been removed
  since. If there were two reroutes, the route in between comes back without the tee. A tee that
  arrives before the reroute is only on the old route.
- A reroute of a pipe that's disputed, or has been split, rerouted, removed or reported again, leaves
  every route in the diagram, including the old one, all disputed (`rival_routes`). So does a
  technician's reroute to a pipe that's already drawn beside the old one. An engineer settles that by
  removing one of them, and not by rerouting.
- The old route of a rerouted pipe comes back, under a name such as `P1~7`, when the pipe is disputed
  or drawn again, or a tee is measured on it. Later disputes go to that same pipe.
- A plan's stretch of a rerouted pipe grows to cover the whole new route, and is on the old route too
  while that's in the diagram. That goes for one that's saved after the reroute. Its `work_area` shows
  the pipes that it was on then, so to keep it a stretch of the pipe that was named, name that pipe in
  each save.
- A reroute is *rejected* while some of its old route is in the diagram, and nothing of its new route,
  or of what that became, is. For that long, and despite the rules above, a valve, a tee or a stretch
  that's measured on the rerouted pipe is on the old route alone, by the usual rules for that route
  and its pieces. So is a removed valve that a dispute brings back. The new route still comes back if
  an edit names it, brings back a valve that went with it, or disputes, redraws or reroutes the
  rerouted pipe.
- So a reroute is no longer rejected once all of its old route has been rerouted in turn. A plan for
  a stretch of the first pipe is then invalid again, with the rejected route in `removed_pipes`, and an
  offline valve or tee brings that route back.

### Tags
- A valve may go back to one of its own old tags, but two valves can't swap tags. A valve that's
  removed, and inserted somewhere else under any of its tags, is the same valve and is still in its
  plans. Sorted lists go by the latest tags. A plan that's saved with two tags of one valve lists it
  once, where it first came.
- A retag, even an `unchanged` one, reports that the valve is there and has that tag. It says nothing
  of where the valve is, so it contests no tee or reroute.
- If it crosses a removal of the valve or its pipe, what was removed stays or comes back, and the valve
  gets its new tag. A retag whose author had seen the valve leave the diagram leaves it out, even if
  others have since said that it's gone too.
- Moving a valve removes it, so a retag conflicts with a move, in either order. One that missed a move
  disputes the valve where it is now, and brings back the pipe that it was on, unless a settlement has
  put the valve back or confirmed it.
- If a retag's author hadn't seen the valve's latest retag, and gives a tag other than its present
  one, the valve keeps its tag and is disputed (`rival_tags`). The rival becomes an old tag, and counts
  as the latest retag. Its outcome has that reason even if it crosses a removal too. A valve that stays
  removed has that dispute when it's put back.
- A valve that's inserted, or listed in a reroute, under a tag that its author didn't know it had, is
  disputed, unless it's already in the diagram at that very place. If their markup hasn't disputed the
  valve itself for another reason, it's `rival_tags`. They know the tags that it had been given by
  their `base_revision`, and those that earlier edits of their markup give it.

### Plans
- Gas flows both ways in every pipe, and a vent neither gives nor stops any.
- A valve on a disputed pipe counts as open, even if it has no dispute of its own. A valve inside a
  work area, or exactly at the end of a stretch, doesn't isolate it.
- A plan is valid whenever the diagram shows it to be, with no approving again, and even if it has
  unusable valves that it doesn't need. One that's invalid as it's saved is kept, with no
  `invalidated_by`. A replacement list changes no plan until an engineer saves it.
- A plan with `removed_pipes` gets no `replacement`, `unstoppable_path` or `undoubled_path`, since its
  engineer has to say where the work is now. It's still shown an open or a weak path to what's left.
- Any `blocks` but 1 or 2 gets 400, even null. A new plan under a deleted one's name gets 1 by default.
- Valves on either side of a tee are two blocks, even if they're no distance from it.
- A cavity is listed even if it doesn't lead to the work area. A disputed valve at the very same point
  as a block that bounds it counts as in it. A block with that cavity on both sides doesn't bound it.

### Members and old data
- An admin can't be disabled or demoted, even by another admin. One who's already disabled in old data
  stays so, and needs a new account.
- No data from the first release is in use. Data from any later one has to open.
- What an earlier release didn't record isn't guessed at. Its retags and its pieces' names count as
  seen by everyone, and its deleted plans' versions don't count. Its plans have one block, and a
  stretch that it saved after a reroute is only on the pipes in its `work_area`.

### Quotas
- Members are trusted not to fill the store. Nodes, valves' names, deleted plans' names and markups
  are kept for good, with no quota for each member.
- The diagram has at most 20,000 each of nodes, pipes and valves, counting valves that were removed
  and each old tag. A pipe is at most 1,000 km long.
- A markup has at most 1,000 edits in 1 MiB, and a reroute lists at most 100 valves.
- Once a pipe or a valve lists 10 disputes, it only lists another for a new reason. The others are
  merged as usual, and are in the history.
- There are at most 1,000 plans. Each has at most 1,000 valves, so a longer replacement list can't be
  saved, and a work area of at most 200 nodes and pieces of pipe when it's saved.
- A markup and its recheck of the plans get a second of CPU time, or else it's refused with 422. It
  takes edits or work areas that cover a million or so pieces of pipe between them to use that up,
  counting the pieces of rejected routes. Send fewer edits at once, or delete the plans that are
  finished.
