# Where the Parcels Are

A command that tells a shop's support desk which orders need attention. It asks a long-distance
carrier about each parcel, follows new labels and handovers to a local carrier, and prints each
order's status with the scans behind it.

## Running it

Build it, and try it against stand-ins for the carriers (this needs Python 3.9 or later):

    stet build
    ./demo.py tmp/main

Part of the report looks like this:

    Order 1042: stalled
      Parcel LD200: hasn't moved since 2026-12-30 13:28
        2026-12-30 13:28  long-distance LD200  in transit (PU), Leeds
        2027-01-05 01:28  long-distance LD200  held up (CH), Calais
        Ignored 1 scan of LD200 from before 2026-12-30 06:16, as an older shipment's.

For your own orders, set `LONG_DISTANCE_URL`, `LONG_DISTANCE_TOKEN`, `LOCAL_URL` and `LOCAL_TOKEN`,
and run:

    tmp/main orders.csv --stall-days 4

The file has a row for each parcel, and may have other columns too. `shipped` is a time with its
offset, or a date, which stands for the start of that day in UTC.

    order,tracking,shipped
    1044,LD400,2027-01-03
    1044,LD401,2027-01-03T09:30:00+01:00

Each order gets the first of these statuses that fits, and the report is in the same order.

| Status | Meaning |
|-|-|
| returning | A parcel is going back to the sender, or has arrived there |
| stalled | A parcel hasn't moved for more than `--stall-days`, which is 4 by default |
| unchecked | A carrier gave no usable answer about a parcel. Standard error says why |
| partly delivered | Some parcels have reached the customer, and the rest are moving |
| moving | Every parcel is on its way |
| delivered | Every parcel has reached the customer |

It exits with 0 if every number was answered, 1 if the report lacks some answers, 2 for a bad file,
option or setting, and 3 if the report couldn't be written.

## The carriers

Each gets its token as a bearer token. `place`, `depot` and `new_number` are optional.

- **Long-distance:** `POST /track` with `{"numbers": ["LD100"]}`, up to 50 at a time. The reply is
  `{"parcels": {"LD100": [{"time": "2027-01-02T03:52:00Z", "code": "HO", "place": "Paris",
  "new_number": "CITY7"}]}}`, with `[]` for a number that it doesn't know.
- **Local:** `GET /parcels/CITY7`. The reply is `{"events": [{"timestamp": 1799017440, "status": 50,
  "depot": "Lyon"}]}`, in Unix seconds, or 404 for a number that it doesn't know.

| Scan | Long-distance | Local | Counts as movement |
|-|-|-|-|
| label created | LC | 10 | no |
| in transit | PU, AR, DP | 20, 21 | yes |
| held up | CH, EX | 25 | no |
| relabeled as `new_number` | RL | 60 | yes |
| handed over as `new_number` | HO | | yes |
| out for delivery | OD | 30 | yes |
| delivery failed | DA | 35 | no |
| waiting at a pickup point | | 40 | yes |
| delivered | DL | 50, 51 | yes |
| returning to the sender | RS | 70, 71 | yes |
| back at the sender | RD | 79 | yes |
| unknown code | any other | any other | no |

## What's proved, and what's tested

These are proved, for any scans once they've been translated:
- An order is delivered only if each of its parcels has a delivery scan, the carriers answered for
  every label that it had, and no return was scanned while it had one of them.
- No scan from before a parcel shipped is among those that it's judged by. Every scan that was made
  while it had a label is, and every handover or new label that those name is followed.
- The same scans of a number are stored in the same way whatever order they arrive in, and verdicts
  are made only from what's stored.
- A parcel is moving only if it shipped or moved within the limit, and stalled only if it didn't. An
  order with a stalled parcel is stalled or returning.
- A parcel with a missing answer is unchecked, unless it's known to be returning.

The rest is only tested: reading the orders, the calls and what happens when they fail, translating
the codes, finding out that another of the shop's parcels has taken a number over, telling whose
return it is when one began just before a handover, and the report's text. test/busy_morning.py runs
the built program on 5,000 orders. With 100,000 it took about 30 seconds and 630 MB.
