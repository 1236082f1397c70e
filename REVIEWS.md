# Reviews

## 2027-01-07, of 382bb99 (after retagging)
Each input starts from this, and was run against the built server. Revision 1 has the well W1, the
equipment SEP and the supply SALES. P1 runs from W1 to SEP (1,000 m), with V1 at 20, V2 at 900 and V3
at 950. P2 runs from SEP to SALES (500 m), with V4 at 10 and V5 at 490. Two plans are for the node
SEP: `one` has V2 and V4, and `two` has `blocks` 2 and V1, V2, V4 and V5.

### Bugs
**1. A retag that crosses an offline markup puts a different valve in a plan, with no warning.** Two
technicians give one tag to different valves. One uses `retag_valve`, and the other removes and
inserts, as the ticket says that they do today. Both markups have `base_revision` 1:

    [{"edit":"retag_valve","valve":"V2","name":"HV-102"}]

    [{"edit":"remove_valve","valve":"V2"},
     {"edit":"insert_valve","name":"HV-101","pipe":"P1","at":900},
     {"edit":"remove_valve","valve":"V3"},
     {"edit":"insert_valve","name":"HV-102","pipe":"P1","at":950}]

- *Right:* HV-102 is disputed, so the plans are invalid, or else the second markup is refused. One
  report has HV-102 at 900 and the other at 950, and neither author had seen the other's. Rule 5 in
  NOTES.md says that the valve then counts as open, and rule 15 that a retag never puts a different
  valve in a plan. Sent the other way round, `two` is invalidated and the retag gets 422 (`name_taken`).
- *Seen:* Every edit is `applied`, no plan is invalidated, and there are no disputes. Both plans now
  have the valve at 950, which was V3 and was in neither. It has the `old_tags` `["V2"]`, though an
  old drawing has V2 at 900.
- *The harm:* Then tee a well into P1 at 925. `one` stays **valid**, with HV-102 and V4. If the first
  technician was right, the crew closes the valve at 900, and that well is open to SEP. Without the
  second markup, the same tee invalidates `one`.

The first open question in NOTES.md lets the offline removal through. It doesn't say that a valve
that's inserted under a tag that its author had never seen takes the removed one's place in plans.

**2. An admin can be left disabled, for good.** As an admin, send `{"role":"admin","disabled":true}`
to `PUT /members/:id` for an engineer.
- *Right:* It's refused, since NOTES.md says that an admin can't be disabled. Or at least it can be
  undone.
- *Seen:* 200, with a disabled admin, whose login gets 403 (`shut_out`). Enabling them, as an admin or
  as an engineer, gets 403 (`outranked`), and no route removes a member.

### For the owner to decide
These follow the notes or the tickets, but could hurt someone.
- **A retag doesn't save a pipe from an offline removal.** Retag V2, and then let a technician on
  revision 1 remove P1. It goes with no dispute, though someone has just reported a valve of it. A plan
  for SEP with only V4 becomes valid.
- **A late retag undoes an engineer's correction.** Retag V2 as HV-120, and correct that to HV-102 in a
  settlement. A markup on revision 1 that retags V2 as HV-120 wins, with no dispute. `two` is valid,
  and sends its crew to a tag that isn't on the valve.
- **A tag that's put on the wrong valve can't be taken back.** Retag V1 as HV-102 by mistake, and then
  as HV-101. Even a settlement can't give V2 its real tag, HV-102. Disputing HV-102 then disputes the
  valve at 20, and `one`, which relies on the real HV-102, stays valid.
- **Two reports that agree can remove a valve.** Retag V2 as HV-102. A markup on revision 1 inserts
  HV-102 at 900, and then removes V2. The valve is gone, with no dispute. `two` is invalidated.
- **Centimeters decide.** V2, reported again under a mistyped tag at 900.05, counts as two blocks. A
  well that's teed in at 899.99 leaves `one` valid, with no doubt about which side of V2 it's on.
- **Keeping a new route can lose a well.** Tee a well into P1 at 400, and then reroute P1 on revision
  1. If an engineer keeps the new route, the well is joined to nothing, no dispute is left, and a plan
  with V1 (put back at 20) and V4 is valid. The same goes for the route in between, when a late tee
  follows two reroutes.
- **A stretch can leave its pipe without `removed_pipes`.** Save a plan for 100 to 200 of P1. Reroute
  P1 to start at a junction, dispute P1, and confirm both routes. If a technician then removes the old
  route, the plan is about the new one alone, and is valid with only V4.
- **An offline `add_node` undoes an engineer's word on a vent.** A settlement changes a vent between V1
  and V2 to a junction. A markup on revision 1 makes it a vent again, with no dispute, and `two` lists
  it as a place to bleed.
- **Deleting a plan names no version,** so it can delete a save that its sender never read.

### What else was tried, with no fault found
- About 4,400 random histories (88,000 markups and settlements, many offline, with every kind of edit),
  against a separate model. It checked tags, `old_tags`, each plan's valves and status,
  `invalidated_plans`, the order of cavities, and that replacements are shortest and keep the most.
- Odd numbers, tags, plan names and queries. Two tags of one valve in a reroute. 260 members.
- Strangers, a technician on an engineer's routes, a demoted engineer, and twelve callers at once with
  one markup, one new tag or one plan version.
- Restarts, a kill, and a journal cut short, which the server refuses to open.
- A markup of nearly 1 MiB, sent three times. One valve with 19,995 old tags. 6,000 tees on one pipe.
- Grids and headers near the quotas. The slowest was 9,900 wells on a header with no valves: 1.1 s to
  show a single block plan, and about 4 s for a page of them, which had three. With two blocks, a plan
  took 0.1 s.

## 2027-01-07, of bb8afbb (a second look at the same code)
This looked away from tags, at tees, the order of offline edits, and earlier releases' data. The inputs
start from revision 1 and the plans above, and were run against the built server. The two bugs above
weren't tried again, and the code hasn't changed since.

### Bugs
**1. An offline removal or reroute wins over a report of a tee, on one side of the tee only.** Save a
plan for the node SEP with only V4, which is invalid. Two technicians find the same tee, and a third,
who has only seen the first report, removes the piece past it:

    base_revision 1: [{"edit":"split_pipe","pipe":"P1","at":400,"node":"T"}]
    base_revision 1: [{"edit":"split_pipe","pipe":"P1","at":400,"node":"T"}]
    base_revision 2: [{"edit":"remove_pipe","pipe":"P1~2"}]

- *Right:* The piece from T to SEP stays, disputed, and the plan stays invalid. NOTES.md says that
  reporting a tee just as the diagram has it "contests a removal or a reroute by anyone who hadn't seen
  that report", and rule 5 that the pipe then stays. That's what happens if P1 is drawn from SEP to W1
  and the same piece is removed, so the answer depends on which way the pipe was drawn.
- *Seen:* The removal is `applied`, nothing is disputed, and the plan is **valid**, with no valve on
  the well's side. It's the same if the last two markups arrive the other way round.
- *With a new well:* Let the second markup call its tee T2, and add the well W2 and a pipe from W2 to
  T2. Let the third remove P1~2, or reroute it from T to a new junction, with V2 at 500 and V3 at 550.
  In either order nothing is disputed, W2 is cut off from SEP, and the plan is **valid**. Rule 8 says
  that both routes stay when a tee and a reroute of its pipe cross. With T2 at 400.01 they do, and the
  plan is invalid.

**2. A valve at an unseen tee isn't disputed, if its piece was out of the diagram when the tee came.**
After revision 3, save a plan for the node SEP with X and V4.

    base_revision 1: [{"edit":"split_pipe","pipe":"P1","at":400,"node":"T"}]
    base_revision 2: [{"edit":"insert_valve","name":"X","pipe":"P1~2","at":0}]
    base_revision 3: [{"edit":"remove_pipe","pipe":"P1~2"}]
    base_revision 1: [{"edit":"split_pipe","pipe":"P1","at":400,"node":"T2"},
                      {"edit":"add_node","name":"W2","kind":"well"},
                      {"edit":"add_pipe","name":"P3","from":"W2","to":"T2","length":75}]
    base_revision 5: [{"edit":"dispute_pipe","pipe":"P1~2"}]
    a settlement:    [{"edit":"confirm_pipe","pipe":"P1~2"}]

- *Right:* X is disputed (`at_a_tee`), and the plan is invalid. X and T2 are at the same point, and
  neither author had seen the other's, so W2 may be on SEP's side of X. NOTES.md says that such a valve
  is disputed "on whichever piece it is", and confirming a pipe doesn't end its valves' own disputes.
  Without the removal, that's what happens.
- *Seen:* There are no disputes, and the plan is **valid**, also after a restart. No engineer is ever
  asked which side of X the well is on.

### For the owner to decide
These follow the notes, but could hurt someone.
- **Two tees with one name can give a cavity a vent that it doesn't have.** On revision 1, one
  technician tees a vent into P1 at 400, and another finds a tee on P2 at 200. Both call theirs T1.
  Nothing is disputed, and `two` is valid with a single cavity, which has V1, V2, V4, V5 and that vent.
  A crew that bleeds it leaves the gas between V4 and V5.
- **A reroute can cut a pipe off where a removal can't.** Dispute V2, which invalidates `one`. Removing
  P1 on revision 1 is then contested. But rerouting it to end at a new junction, listing its valves, is
  `applied`. SEP is cut off from W1 on one technician's word, and `one` is valid with V2 still disputed.
  A valve that's just been found 5 m from SEP doesn't keep that end of P1 either.
- **A late valve doesn't save the old route that it was measured on.** Reroute P1 to end at a junction,
  dispute P1, and confirm both routes. A valve at 990 of P1, on revision 1, then goes on the new route.
  A technician who hadn't seen it can remove the old route with no dispute, and a plan for SEP with
  only V4 is valid.
- **A retried save can be answered with someone else's plan.** Save a plan with only V4, under an
  `Idempotency-Key`, and replace it with one that has V2 and V4. The retry gets 200 and "valid", for
  version 2. If the plan has been deleted, it gets 404.
- **A resent markup loses a corrected `note`.** It gets 200 and the first receipt, where changed edits
  would get 409.
- **A forgotten password can't be reset,** even by an admin, and the member's name stays taken.

### What else was tried, with no other fault found
- 7,200 random pairs of offline markups, merged in both orders, looking for a conflict that only one
  order disputes. A few are, such as a valve that's moved while its pipe is removed or rerouted.
- 7,200 short histories, each also run with every pipe drawn the other way. The differences that I
  read all came from an edit at the very point of a tee, as in bug 1.
- 1,050 data folders that were written by builds of 12cb93b, ab3d405 and 4a1652e. All opened with the
  same diagram and receipts, and no valid plan became invalid. Then 42,000 more markups and settlements
  on those, with each plan's status and `invalidated_plans` checked against a separate search. None was
  refused but for `name_taken` or `not_present`.
- Misspelled and repeated JSON fields, which are refused. Odd notes and members' names. Sessions after
  a new password, and after a member is disabled and enabled again.
- A second server on the same data, also through a link, which exits. A data folder that's replaced
  while in use, where writes get 503 and nothing that was acknowledged is lost.
- 1,000 plans of 1,000 valves on a nearly full diagram, with 40-character names and areas of 600,000
  pieces between them: a markup took 0.85 s of its second. 1,000 tees on a pipe with 1,000 valves took
  0.7 s, and a plan for a header that had since been split 9,000 times took 0.3 s to show.
