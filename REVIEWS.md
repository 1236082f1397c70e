# Reviews

## 2027-01-07, of 382bb99 (after retagging)
Each input starts from this, and was run against the built server. Revision 1 has the well W1, the
equipment SEP and the supply SALES. P1 runs from W1 to SEP (1,000 m), with V1 at 20, V2 at 900 and V3
at 950. P2 runs from SEP to SALES (500 m), with V4 at 10 and V5 at 490. Two plans are for the node
SEP: `one` has V2 and V4, and `two` has `blocks` 2 and V1, V2, V4 and V5.

### Bugs
**1. A retag that crosses an offline markup puts a different valve in a plan, with no warning.** Two
technicians give one tag to different valves. One uses `retag_valve`, and the other removes and
inserts, as the ticket says that they do today. Both markups have `base_revision` 1:

    [{"edit":"retag_valve","valve":"V2","name":"HV-102"}]

    [{"edit":"remove_valve","valve":"V2"},
     {"edit":"insert_valve","name":"HV-101","pipe":"P1","at":900},
     {"edit":"remove_valve","valve":"V3"},
     {"edit":"insert_valve","name":"HV-102","pipe":"P1","at":950}]

- *Right:* HV-102 is disputed, so the plans are invalid, or else the second markup is refused. One
  report has HV-102 at 900 and the other at 950, and neither author had seen the other's. Rule 5 in
  NOTES.md says that the valve then counts as open, and rule 15 that a retag never puts a different
  valve in a plan. Sent the other way round, `two` is invalidated and the retag gets 422 (`name_taken`).
- *Seen:* Every edit is `applied`, no plan is invalidated, and there are no disputes. Both plans now
  have the valve at 950, which was V3 and was in neither. It has the `old_tags` `["V2"]`, though an
  old drawing has V2 at 900.
- *The harm:* Then tee a well into P1 at 925. `one` stays **valid**, with HV-102 and V4. If the first
  technician was right, the crew closes the valve at 900, and that well is open to SEP. Without the
  second markup, the same tee invalidates `one`.

The first open question in NOTES.md lets the offline removal through. It doesn't say that a valve
that's inserted under a tag that its author had never seen takes the removed one's place in plans.

**2. An admin can be left disabled, for good.** As an admin, send `{"role":"admin","disabled":true}`
to `PUT /members/:id` for an engineer.
- *Right:* It's refused, since NOTES.md says that an admin can't be disabled. Or at least it can be
  undone.
- *Seen:* 200, with a disabled admin, whose login gets 403 (`shut_out`). Enabling them, as an admin or
  as an engineer, gets 403 (`outranked`), and no route removes a member.

### For the owner to decide
These follow the notes or the tickets, but could hurt someone.
- **A retag doesn't save a pipe from an offline removal.** Retag V2, and then let a technician on
  revision 1 remove P1. It goes with no dispute, though someone has just reported a valve of it. A plan
  for SEP with only V4 becomes valid.
- **A late retag undoes an engineer's correction.** Retag V2 as HV-120, and correct that to HV-102 in a
  settlement. A markup on revision 1 that retags V2 as HV-120 wins, with no dispute. `two` is valid,
  and sends its crew to a tag that isn't on the valve.
- **A tag that's put on the wrong valve can't be taken back.** Retag V1 as HV-102 by mistake, and then
  as HV-101. Even a settlement can't give V2 its real tag, HV-102. Disputing HV-102 then disputes the
  valve at 20, and `one`, which relies on the real HV-102, stays valid.
- **Two reports that agree can remove a valve.** Retag V2 as HV-102. A markup on revision 1 inserts
  HV-102 at 900, and then removes V2. The valve is gone, with no dispute. `two` is invalidated.
- **Centimeters decide.** V2, reported again under a mistyped tag at 900.05, counts as two blocks. A
  well that's teed in at 899.99 leaves `one` valid, with no doubt about which side of V2 it's on.
- **Keeping a new route can lose a well.** Tee a well into P1 at 400, and then reroute P1 on revision
  1. If an engineer keeps the new route, the well is joined to nothing, no dispute is left, and a plan
  with V1 (put back at 20) and V4 is valid. The same goes for the route in between, when a late tee
  follows two reroutes.
- **A stretch can leave its pipe without `removed_pipes`.** Save a plan for 100 to 200 of P1. Reroute
  P1 to start at a junction, dispute P1, and confirm both routes. If a technician then removes the old
  route, the plan is about the new one alone, and is valid with only V4.
- **An offline `add_node` undoes an engineer's word on a vent.** A settlement changes a vent between V1
  and V2 to a junction. A markup on revision 1 makes it a vent again, with no dispute, and `two` lists
  it as a place to bleed.
- **Deleting a plan names no version,** so it can delete a save that its sender never read.

### What else was tried, with no fault found
- About 4,400 random histories (88,000 markups and settlements, many offline, with every kind of edit),
  against a separate model. It checked tags, `old_tags`, each plan's valves and status,
  `invalidated_plans`, the order of cavities, and that replacements are shortest and keep the most.
- Odd numbers, tags, plan names and queries. Two tags of one valve in a reroute. 260 members.
- Strangers, a technician on an engineer's routes, a demoted engineer, and twelve callers at once with
  one markup, one new tag or one plan version.
- Restarts, a kill, and a journal cut short, which the server refuses to open.
- A markup of nearly 1 MiB, sent three times. One valve with 19,995 old tags. 6,000 tees on one pipe.
- Grids and headers near the quotas. The slowest was 9,900 wells on a header with no valves: 1.1 s to
  show a single block plan, and about 4 s for a page of them, which had three. With two blocks, a plan
  took 0.1 s.
