# Notes

## Rules that must always hold
1. My plan is never shown as valid while the diagram has an open path from a gas source to my work
   area. Disputed pipes count as present, and disputed valves count as open.
2. An open path that I'm shown is really open, and a replacement list really isolates my work area.
3. Splitting a pipe preserves its total length.
4. My offline valve or tee ends up where I measured it, however the pipe has been split since. If
   its place has to be estimated, it's disputed.
5. When two reports conflict, the pipe stays and the valve counts as open, until an engineer
   settles it. If one is a retag or a tee, that holds whichever arrives first.
6. A markup that was acknowledged is never lost, and is merged whole and only once.
7. Merging invents no pipe. No part of a pipe that someone drew is in the diagram twice.
8. When a tee and a reroute of its pipe cross, both routes stay in the diagram, disputed, whichever
   arrives first, until an engineer settles it.
9. No part of my work area is quietly dropped. If the pipe that it's on is gone, my plan is invalid
   and says so.
10. A save never replaces a plan other than the one that its author read.
11. My double block plan is never shown as valid if the failure of one valve would let gas into my
    work area.
12. A weak path that I'm shown really has just one block, and a replacement for a double block plan
    really has two on every path.
13. My plan never drops from two blocks to one unless a save says so.
14. A retagged valve is still one valve, whichever of its tags I use.
15. A retag never drops a valve from my plan, or puts a different valve in it. My plan never relies
    on a different valve because a retag crossed someone's markup.
16. No request leaves an admin disabled.

## Other rules
### Merging
- Measurements are to the centimeter. A valve and a tee are in doubt only if they're reported at the
  very same point, so two tapes that disagree can put them in the wrong order.
- A valve at the very end of a piece is on that side of each tee there that its author had seen.
- Another markup is news to an author if it's later than their `base_revision`, even if it's their
  own. So one trip is best sent as one markup.
- An edit that makes no sense, such as one past the end of its pipe, refuses its whole markup with
  422. So does a new pipe with a name that a different pipe has ever had, and a retag to a tag
  that a different valve has ever had. No other conflict refuses a markup.
- A name with a `~` in it has to have been made by the markup's `base_revision`. That isn't known of
  names that were made before this rule, so those are taken as seen.
- So a markup can't name the pieces that its own split makes, and gets 422 (`unseen_piece`). Its
  author measures along the pipe that they saw, or sends a second markup once they have the receipt.
- Reporting a node, a pipe, a tee, a valve or a reroute just as the diagram has it changes nothing,
  but it contests a removal or a reroute by anyone who hadn't seen that report.
- A tee at a point that already has one, under either name, is a report on the pipe that it names, on
  both sides of that point. It's drawn on the piece before, but a piece past it is kept or brought
  back in the same way, and the outcome is `disputed` if either comes back. So a tee at 400 of P1
  protects both pieces there, but one at the very end of `P1~1` doesn't protect `P1~2`.
- Nodes of one name are one node, and a node is never removed. Adding one again changes its kind,
  but turning a source into anything else is `overruled` outside a settlement.
- A valve or a tee on a pipe that's been split lands exactly where it was measured. If that's the
  same point as a tee that its author hadn't seen, the valve is disputed (`at_a_tee`), on whichever
  piece it is, even one that's out of the diagram when the tee arrives. Two tees there get a pipe of
  no length between them.
- A valve on a pipe that's been rerouted goes the same share of the way along the new route, and is
  disputed (`estimated_place`). So is each valve that a reroute doesn't list. Such a valve doesn't
  contest the reroute.
- A tee on a pipe that's been rerouted does, whoever made the reroute. It's placed on the new route as
  a valve is, which is what its outcome gives, and it's also drawn on the old route, where it was
  measured. All of both routes comes back, disputed (`estimated_place`), including any part that's
  been removed since. A tee that arrives before the reroute is only on the old route.
- A reroute is *rejected* while some of its old route is in the diagram, and nothing of its new route,
  or of what that became, is. For that long, a valve, a tee or a plan's stretch that's measured on the
  rerouted pipe is on the old route alone, by the usual rules for that route and its pieces. That
  comes before the two rules above, and goes for a removed valve that a dispute brings back. The new
  route still comes back if an edit names it, brings back a valve that went with it, or disputes,
  redraws or reroutes the rerouted pipe.
- A valve that's reported in a second place stays in the first, disputed (`two_places`). A tee that
  has two places along one pipe is drawn in both, and what's left of the pipe between them is
  disputed. A tee on two different pipes just joins them.
- A reroute of a pipe that's disputed, or has been split, rerouted, removed or reported again, leaves
  every route in the diagram, including the old one, all disputed (`rival_routes`). So does a
  technician's reroute to a pipe that's already drawn beside the old one. An engineer settles that by
  removing one of them, and not by rerouting.
- The old route of a rerouted pipe comes back, under a name such as `P1~7`, when the pipe is disputed
  or drawn again, or a tee is measured on it. Later disputes go to that same pipe.
- One technician's word can remove a pipe, but a gas source takes an engineer.
- A removal only disputes its pipe or valve (`contested_removal`) if that's already disputed, or
  someone has reported on it since. For a pipe, the same goes if that's true of one of its valves,
  if it's been split or rerouted, or if a valve has been found or retagged on it, wherever that valve
  is now.
- A removed pipe takes its valves with it. It comes back with them, disputed, if someone reports a
  tee or a valve on it, draws it again, reroutes it, or disputes it or one of its valves. Such
  a valve is disputed if it's found on another pipe by anyone who hadn't seen the removal.
- A removed valve comes back, disputed, if someone disputes it. Removing it again changes nothing,
  but it's disputed if it's then inserted by anyone who hadn't seen that report.
- A settlement's removals and reroutes go through for anything that's in the diagram. Confirming a
  pipe doesn't end its valves' own disputes.

### Valves' tags
- A retag that conflicts with nothing changes only the tag. The valve keeps its place and its
  disputes, and plans keep their status and `version`. A valve may go back to one of its own old tags.
- A retag, even an `unchanged` one, reports that the valve is there and has that tag. It says nothing
  of where the valve is, so it contests no tee or reroute.
- If it crosses a removal of the valve or its pipe, in either order, what was removed stays or comes
  back, disputed (`contested_removal`). The valve gets its new tag. A retag whose author had seen the
  valve leave the diagram leaves it out, even if others have since said that it's gone too.
- Moving a valve removes it, so a retag conflicts with a move, in either order. One that missed a move
  disputes the valve where it is now, and brings back the pipe that it was on, unless a settlement has
  put the valve back or confirmed it.
- If a retag's author hadn't seen the valve's latest retag, and gives a tag other than its present
  one, the valve keeps its tag and is disputed (`rival_tags`). The rival becomes an old tag, and counts
  as the latest retag. Its outcome has that reason even if it crosses a removal too. A valve that stays
  removed has that dispute when it's put back.
- A valve that's inserted, or listed in a reroute, under a tag that its author didn't know it had, is
  disputed, unless it's already in the diagram at that very place. If their markup hasn't disputed the
  valve itself for another reason, it's `rival_tags`. They know the tags that it had been given by
  their `base_revision`, and those that earlier edits of their markup give it.
- A valve is shown under its latest tag everywhere but in past receipts, and sorted lists go by that.
- An old tag means that valve for good, in any edit or save. So it can't be used for a new valve, and
  two valves can't swap tags. A plan that's saved with two tags of one valve lists it once, where it
  first came.

### Plans
- Gas flows both ways in every pipe. One closed valve is enough, unless the plan's `blocks` is 2.
- A valve on a disputed pipe counts as open, even if it has no dispute of its own.
- An invalidated plan needs no approving again. It's valid as soon as the diagram shows it to be.
- A valve inside a work area, or exactly at the end of a stretch, doesn't isolate it.
- A stretch of a pipe that's rerouted grows to cover the whole new route. If the old route comes
  back, the stretch is on that as well, for as long as it's in the diagram. While the reroute is
  rejected, it's only on the old route, and is lost if its piece of that is removed.
- That goes for a stretch that's saved after its pipe was rerouted too. Its `work_area` shows the
  pipes that it was on then, but it's still reviewed as a stretch of the pipe that was named. So to
  keep that when saving it again, name that pipe again. A plan that was saved before this rule only
  has the pipes in its `work_area`.
- A plan whose area was on a removed pipe gets no replacement list. Its engineer has to say where the
  work is now.
- A plan stays valid if it doesn't need the valves that have become unusable.
- A plan that's invalid as it's saved is kept, with no `invalidated_by`.
- A deleted plan's name may be used again, with `replaces_version` 0. The new plan's `version` is one
  more than the deleted one's, and each later save adds one. Plans that were deleted before this rule
  don't count.
- A replacement list is only proposed. The plan changes when an engineer saves it.

### Double block and bleed
- `blocks` is 1 or 2, and anything else gets 400, even null. A save that leaves it out keeps that of
  the plan that it replaces. A new plan gets 1, even under a deleted one's name, as do plans that
  were saved before this rule.
- A block is one of the plan's valves that holds gas, or all of those at one point of one pipe. A plan
  with 2 is valid just when it would be with 1, and would still be with any one block left open.
- Valves on either side of a tee are two blocks, even if they're no distance from it. One whose author
  hadn't seen the tee is disputed, so it's no block until an engineer confirms it.
- A plan with `removed_pipes` gets no `replacement`, `unstoppable_path` or `undoubled_path`. It's
  still shown an open or a weak path to what's left of its area.
- A cavity is any connected space that has no gas, but would get it if one block failed, even one
  that doesn't lead to the work area. It has no `vents` if a pipe or a valve in it is disputed.
- A disputed valve at the very same point as a block that bounds a cavity counts as in that cavity.
- A block with the same cavity on both sides doesn't bound it, so it isn't in its `valves`.
- A vent isn't a source, stops no gas, and doesn't affect a plan's status or its replacement.

### Limits
- A reroute is no longer rejected once all of its old route has been rerouted in turn, since none of
  the old route is then in the diagram. So a plan for a stretch of the first pipe is invalid again,
  with the rejected route in `removed_pipes`, and an offline valve or tee brings that route back.
- If a pipe was rerouted twice, a late tee isn't drawn on the route in between. That route comes back,
  disputed, but the tee is only on the first and the last. An engineer who keeps the one in between
  has to draw the tee on it.

### Members and old data
- An admin can't be disabled or demoted, even by another admin. One who's already disabled in old data
  stays so, and needs a new account.
- No data from the first release is in use. Data from any later one has to open.
- Retags from before they could conflict count as seen by everyone.

### Quotas
- Members are trusted not to fill the store. Nodes, valves' names, deleted plans' names and markups
  are kept for good, with no quota for each member.
- The diagram has at most 20,000 each of nodes, pipes and valves, counting valves that were removed
  and each old tag. A pipe is at most 1,000 km long.
- A markup has at most 1,000 edits in 1 MiB, and a reroute lists at most 100 valves.
- Once a pipe or a valve lists 10 disputes, it only lists another for a new reason. The others are
  merged as usual, and are in the history.
- There are at most 1,000 plans. Each has at most 1,000 valves, so a longer replacement list can't be
  saved, and a work area of at most 200 nodes and pieces of pipe when it's saved.
- A markup and its recheck of the plans get a second of CPU time, or else it's refused with 422. It
  takes edits or work areas that cover a million or so pieces of pipe between them to use that up,
  counting the pieces of rejected routes. Send fewer edits at once, or delete the plans that are
  finished.
