# Notes

## Open questions
SPEC.md is a brief, so these were decided here. Where it mattered, the choice is the one that shows
fewer plans as valid.

- **Is an undisputed valve on a disputed pipe trusted?** No. If a pipe's route or its tees are in
  doubt, so is what its valves separate, and they count as open.
- **May one technician's word remove a pipe?** Yes, unless it's disputed or someone else has
  reported on it in the meantime. A gas source takes an engineer.
- **How exact is a measurement?** To the centimeter. A valve and a tee are in doubt only if they're
  reported at the very same point, so two tapes that disagree can put them in the wrong order.
- **Is one closed valve enough?** Yes. Double block and bleed isn't asked for, and gas is taken to
  flow both ways in every pipe.
- **Does an invalidated plan need approving again?** No. It's valid again as soon as the diagram
  shows it to be.

## Rules that must always hold
1. My plan is never shown as valid while the diagram has an open path from a gas source to my work
   area. Disputed pipes count as present, and disputed valves count as open.
2. An open path that I'm shown is really open, and a replacement list really isolates my work area.
3. Splitting a pipe preserves its total length.
4. My offline valve or tee ends up where I measured it, however the pipe has been split since. If
   its place has to be estimated, it's disputed.
5. When two reports conflict, the pipe stays and the valve counts as open, until an engineer
   settles it.
6. A markup that was acknowledged is never lost, and is merged whole and only once.
