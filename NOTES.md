# Notes

## Open questions
- **What should happen when the figures really don't match, as after a leak?** The spec gives no override, so there's none. A supervisor has to widen that tank's tolerance, and narrow it again afterward. The accepted shift shows the discrepancy, the tolerance and who set it.
- **Which dip is the closing one?** The spec doesn't say. It's the tank's last dip in the shift, and only if no delivery or dose was recorded for that tank after it.
- **May a supervisor work a shift?** The spec doesn't say. Here they may do all that an operator does, so one could widen a tolerance and then accept someone else's handover.
- **Can a tank be taken out of service?** The spec doesn't ask for that, and it would be a way round the check. So every tank needs a dip in every shift, even an empty one.

## Rules that must always hold
1. No handover is accepted unless every tank has a closing dip, and its opening stock plus deliveries minus doses is within tolerance of that dip.
2. Nobody accepts their own handover.
3. Once a shift is accepted, it and its entries never change.
4. A shift's closing dips are the next shift's opening stock.
5. Only a supervisor sets up a tank or changes its tolerance.
6. Correcting a mistake never hides what was first written, or who wrote it.
7. What the service has confirmed is never lost, and a retry with the same idempotency key doesn't record a dose twice.
