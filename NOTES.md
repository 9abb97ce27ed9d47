# Notes

## Open questions
- **Which carriers?** SPEC.md names none, so their APIs and scan codes are made up. Each carrier has one module, which is all that a real API would replace.
- **What if an order fits two statuses?** The one that needs attention wins: returning, then stalled, then partly delivered.
- **What if a carrier doesn't answer?** None of the five statuses would be honest, so there's a sixth, "unchecked".
- **How long is a stall?** More than four days without movement, so that a weekend isn't one.

## Rules that must always hold
1. An order is delivered only when every one of its parcels has reached the customer.
2. A parcel that's going back to the sender, or has arrived there, never counts as delivered.
3. Scans from before the order shipped never affect it.
4. The order in which scans arrive never changes the verdict.
5. A parcel is followed through every handover and new label.
6. A parcel that has stopped moving is never hidden behind "moving" or "partly delivered".
7. A carrier that doesn't answer never makes a parcel look delivered, moving or stalled.
