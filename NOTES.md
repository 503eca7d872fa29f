# Notes

## Open questions
None.

## Rules that must always hold
1. No handover is accepted unless every tank has a closing dip, and its opening stock plus deliveries, minus doses and approved losses, is within tolerance of that dip.
2. Nobody accepts their own handover.
3. Once a shift is accepted, it and its entries never change.
4. A shift's closing dips are the next shift's opening stock.
5. Only a supervisor sets up a tank or changes its tolerance.
6. Correcting a mistake never hides what was first written, or who wrote it.
7. What the service has confirmed is never lost, and retrying a saved write with the same idempotency key changes nothing.
8. Each name in the journal's record of who did something is that of the person who was signed in, and an accepted shift keeps the offer that was really accepted.
9. An entry is saved with the tank, kind and volume that were sent, after all the others of its shift.
10. A handover leaves exactly one shift that isn't accepted, with no entries, under the person who accepted.
11. Only its author, the shift's operator or a supervisor corrects, moves or voids an entry.
12. Only its operator or a supervisor offers a shift, and only they or the incoming operator withdraw the offer.
13. An accepted shift shows who set each tolerance.
14. No shift grows too large to be handed over.
15. A loss says what happened.
16. A loss counts only in its own shift, and only while its present volume is approved by a supervisor who neither recorded, corrected nor moved it. Any correction or move cancels the approval.
17. No approval is ever hidden.
18. Every account adds up, for each tank: `opening_stock` + `delivered` − `dosed` − `lost` + `unexplained` = `closing_stock`.
19. An entry never counts for any tank but its present one.
20. A move never changes an entry's kind, volume or place, and no move is ever hidden.
21. A new approval counts only for the tank and the volume that its supervisor meant.
22. An account never ignores part of its query, and never covers a shift from outside its period without saying so.

## Other rules
- A closing dip needn't be recent. One from the start of a shift closes a tank that has had no entry since.
- One supervisor may widen a tolerance, and then offer or accept the shift.
- A tank can't be taken out of service, so it needs a dip in every shift, even if it's empty or was set up by mistake.
- A loss that isn't approved doesn't itself stop a handover. Once its shift is accepted, it can never be approved.
- An approval stands if its supervisor later loses that role. One that an earlier release saved stands too, though it named no tank.
- Whoever moved a loss gets `own_loss`, even if they're the plant's only supervisor. So there, an operator should make the move.
- A loss that was moved back to its first tank has still been moved, so its approval has to name the tank. A `tank` that's null or badly formed gets 400.
- If several refusals fit an approval, it gets the first of `forbidden`, `handover_pending` or `shift_accepted`, `not_a_loss`, `entry_void`, `own_loss`, `already_approved` and `loss_changed`.
- Only a loss shows `is_approved` and `approvals`.
- If the server's clock was set back, an account covers every shift from the first that was accepted in the period to the last, so that it adds up. `shifts_outside_period` counts those between them that weren't.
- An empty `since` or `until` is a bad time.
- A name that a query can't have gets `unknown_name`, before any bad value is looked at. A name that's sent twice gets 400 too. A route that takes no query ignores one.
- A handover can be offered while the figures don't match. It's accepting it that's refused.
- The tolerance that counts is the one at the moment of acceptance. A supervisor can change it while a handover is on offer. The shift keeps the tank as it was at that moment, and earlier versions are in the tank's history.
- A tank's `configured` names its latest change of either figure, and `tolerance_set` whoever gave the tolerance its value. A tolerance that was saved before that field was added doesn't have it.
- A tank that's set up during a shift, even one that's on offer, needs a closing dip in that shift.
- A tank's name is 1 to 40 lowercase letters, digits or hyphens. Neither its name nor its chemical can be changed.
- A handover has to be offered to a name in `TOKENS`, other than the shift's operator and whoever offers it.
- An offer stands if the incoming operator is taken out of `TOKENS`, so it has to be withdrawn.
- A withdrawn offer isn't kept in the journal, and can't be accepted. The next offer gets the next number.
- A dose is recorded even if the journal says that the tank doesn't hold that much, since a delivery may be entered late.
- Entries count in the order that they arrive, and get the server's time. So after entering a forgotten delivery, dose or loss, enter the dip again.
- If several refusals fit a move, it gets the first of `handover_pending` or `shift_accepted`, `not_found`, `not_your_entry`, `entry_void`, `unknown_tank`, `same_tank`, `too_many_moves` and `shift_full`.
- A correction changes only an entry's volume, and a move only its tank. Neither changes its place. For the wrong kind, void the entry and make another. Voiding is final, and if it's a dip, the tank's entry before it becomes the last.
- A plant has at most 200 tanks, and an entry at most 10 corrections and 10 moves. A note or a reason has at most 500 bytes, and a chemical 100.
- In a full shift, a refusal to correct, move or void an entry advises only a step that its caller can take.
- A retry of a saved write gets the first reply, unless its sender has since lost their token, or the supervisor's role that the route needs. A retry of a refused write is tried afresh, and may then succeed.
- The server doesn't start unless `SUPERVISORS` has at least one name, and all of its names are in `TOKENS`.
