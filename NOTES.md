# Notes

## Open questions
- **Which carriers?** SPEC.md names none, so their APIs and scan codes are made up. Each carrier has one module, which is all that a real API would replace.
- **What if an order fits two statuses?** The one that needs attention wins: returning, then stalled, then partly delivered.
- **What if a carrier doesn't answer?** None of the five statuses would be honest, so there's a sixth, "unchecked".
- **How long is a stall?** More than four days without movement, so that a weekend isn't one.
- **What about a return after a delivery?** It can't be told from a wrong delivery scan, so the parcel is returning. No scan cancels a return.
- **How soon may a carrier reuse a number?** Shipments are told apart by time alone. If another shop's shipment has scans while our parcel has the same number, they're taken for ours. So don't keep lost orders in the file for months.

## Rules that must always hold
1. An order is delivered only when every one of its parcels has reached the customer.
2. A parcel that's going back to the sender, or has arrived there, never counts as delivered.
3. Scans from before the order shipped never affect it.
4. The order in which scans arrive never changes the verdict.
5. A parcel is followed through every handover and new label.
6. A parcel that has stopped moving is never hidden behind "moving" or "partly delivered".
7. A carrier that doesn't answer never makes a parcel look delivered, moving or stalled.

## Other rules
- Each row has its own shipping time, so an order's parcels can ship on different days.
- A new label's scans count from the scan that first names it. The exception is a return that began after the parcel shipped and was still under way then, which counts from its start.
- A number's scans stop counting for a parcel once another parcel in the file gets that number. Orders that share a box need the same shipping time.
- "Delivered" under a label that was handed over or replaced is movement, and not a delivery.
- Only a return or a new label undoes a delivery. Other scans after it don't.
- A scan that's dated in the future is neither movement nor a delivery, but a return or a new label still counts.
- A handover or relabeling that names no number can't be followed, so the parcel stalls.
- A number that a carrier doesn't know has no scans, so its parcel stalls in time.
- A row that's repeated is one parcel. A bad row, or two shipping times for one parcel of an order, refuses the whole file.
- A call is tried up to three times, for 10 seconds each. When a round of 32 calls to a carrier all fail, the numbers that are waiting for it are left unchecked.
