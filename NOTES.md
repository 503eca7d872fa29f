# Notes

## Open questions
None.

## Rules that must always hold
Tanks:

1. Only a supervisor sets up a tank or changes its tolerance.

Entries:

2. An entry is saved with the tank, kind and volume that were sent, after all the others of its shift.
3. Only its author, the shift's operator or a supervisor corrects, moves or voids an entry.
4. An entry counts only for its present tank. A move never changes its kind, volume or place.
5. A loss says what happened.
6. A loss counts only in its own shift, and only while it's approved by a supervisor who neither recorded, corrected nor moved it. An approval is saved only for the tank and the volume that its supervisor meant, and any correction, move or voiding cancels it.

Shifts and their handovers:

7. Only its operator or a supervisor offers a shift, and only they or the incoming operator withdraw the offer.
8. Nobody accepts their own handover.
9. No handover is accepted unless every tank has a closing dip, and its opening stock plus deliveries, minus doses and approved losses, is within tolerance of that dip.
10. A handover leaves exactly one shift that isn't accepted. That shift has no entries, is under the person who accepted, and has the closing dips as its opening stock.
11. Once a shift is accepted, it and its entries never change. It keeps the offer that was really accepted, and shows who set each tolerance.
12. No shift grows too large to be handed over.

Accounts:

13. Every account adds up, for each tank: `opening_stock` + `delivered` − `dosed` − `lost` + `unexplained` = `closing_stock`.
14. An account never ignores part of its query, and never covers a shift from outside its period without saying so.

The whole journal:

15. Nothing is hidden. Putting a mistake right never hides what was first written or who wrote it, nor any correction, move or approval.
16. Each name in the journal's record of who did something is that of the person who was signed in.
17. What the service has confirmed is never lost, and retrying a saved write with the same idempotency key changes nothing, for the day that the key lasts.

## Other rules
People:
- The server doesn't start unless `SUPERVISORS` has at least one name, and all of its names are in `TOKENS`.

Tanks:
- A plant has at most 200 tanks. A tank's name is 1 to 40 lowercase letters, digits or hyphens, and can't be changed. Its chemical has at most 100 bytes.
- A tank can't be taken out of service, so it needs a closing dip in every shift, even if it's empty or was set up by mistake. That includes the shift in which it's set up, even one that's on offer.
- A tank's `configured` names its latest change of either figure, and `tolerance_set` whoever gave the tolerance its value. A tolerance that was saved before that field was added doesn't have it.

Entries:
- A note or a reason has at most 500 bytes.
- A dose is recorded even if the journal says that the tank doesn't hold that much, since a delivery may be entered late.
- Entries count in the order that they arrive. So after entering a forgotten delivery, dose or loss, enter the dip again.
- A closing dip needn't be recent. One from the start of a shift closes a tank that has had no entry since.
- A correction changes only an entry's volume. For the wrong kind, void the entry and make another. Voiding is final.
- A dip can be moved to a tank that was set up after it was taken, and can be that tank's closing dip.
- If several refusals fit a move, it gets the first of `handover_pending` or `shift_accepted`, `not_found`, `not_your_entry`, `entry_void`, `unknown_tank`, `same_tank`, `too_many_moves` and `shift_full`.

Losses:
- A loss that isn't approved doesn't itself stop a handover.
- An approval stands until its loss is corrected, moved or voided, even if its supervisor loses that role.
- Whoever moved a loss gets `own_loss`, even if they're the plant's only supervisor. So there, an operator should make the move.
- An approval whose `tank` is null or badly formed gets 400.
- If several refusals fit an approval, it gets the first of `forbidden`, `handover_pending` or `shift_accepted`, `not_a_loss`, `entry_void`, `own_loss`, `already_approved` and `loss_changed`.

Shifts and their handovers:
- A shift can be handed over before any tank is set up. It needs no dips, and counts in the account as a shift with no tanks.
- A handover can be offered while the figures don't match. It's accepting it that's refused.
- One supervisor may widen a tolerance, and then offer or accept the shift.
- An offer stands if the incoming operator is taken out of `TOKENS`, so it has to be withdrawn.
- A withdrawn offer isn't kept in the journal, and can't be accepted.

Queries and retries:
- An empty `since` or `until` is a bad time.
- A name that a query can't have gets `unknown_name`, before any bad value is looked at. A name that's sent twice gets 400 too. A route that takes no query ignores one.
- A retry of a saved write gets the first reply, unless its sender has since lost their token, or the supervisor's role that the route needs. A retry of a refused write is tried afresh, and may then succeed.
