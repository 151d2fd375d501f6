# Reviews

## 2027-01-09, at 69f0417
One bug, which is of speed. I found no wrong route, time, cost or failure.

"The city" is that of test/city.stet, and "the city trip" goes from node 30100 to node 45150 with all
eight errands. With no hours it takes 0.3 s and under 70 MB. Times are for `stet build`'s program.

### Bug: one overnight wait makes eight errands take two minutes
**Input.** Give every service of the city the same hours, 9:00 to 17:00 for a week, in seconds:
`Period { opens: 32_400 + 86_400 * day, closes: 61_200 + 86_400 * day }` for each day in `0..7`. Plan
the city trip with `departure: 55_800`, which is 15:30. It has no conditions or deadline.

**The right answer** is a route that ends at 121,280, within seconds. It does five errands that day,
waits once, and does three the next morning. README.md says that the package is for lists of up to
about eight and that "one long wait is quick". It warns that "other hours" can be slow, but these are
the most ordinary hours there are, and its slowest time with hours is 18 s. A throwaway C program that
makes one pass over the town for each of the 256 sets of errands found the same end in 2 s.

**What it did.** It gave that route after 124 s, using 1.4 GB, with or without `waits_at_home`. Each
trip below has just one wait too.

| Every place's hours | Departure | Ends | Time | Peak memory |
|-|-|-:|-:|-:|
| 9:00 to 17:00 each day | 7:00, 12:00 or 18:00 (12:00 has no wait) | | under 1 s | 100 MB |
| The same | 15:00 (54,000) | 119,603 | 46 s | 1.5 GB |
| The same | 15:30 (55,800) | 121,280 | 124 s | 1.4 GB |
| The same | 16:00 (57,600) | 123,209 | 46 s | 570 MB |
| 0 to 5,000, and 20,000 to 30,000 | 0 | 22,480 | 99 s | 1.0 GB |

### Known gaps, for the owner to decide
README.md or NOTES.md names each of these, so I don't count them as bugs.
1. **Waiting at home can leave nearly all of the wait at the door, though another route would have
   none.** Take two-way roads 0–1 costing 4, 1–2 costing 6 and 1–3 costing 2. A pharmacy at 1 costs 3
   and is open from 1000 to 2000. Node 3 has two cash machines that cost 1: the first is open from 0
   to 110, and the second always. A trip from 0 to 2 with both errands and a departure of 100 asks to
   wait at home. It's sent to the first machine, sets out at 103, waits 888 and costs 906. Without
   that machine it sets out at 991, costs 18, and ends at the same 1009. Should ties between routes
   go to the one that can set out latest? This bears on the open question in NOTES.md.
2. **It can also keep travel that only filled the wait.** In the city, open every k0 from 20,000 to
   30,000. Asking, the city trip sets out at 10,947 and costs 10,356. With a departure of 12,699 it
   costs 8,604, and ends at the same 21,303. The ticket does ask for the same roads and stops.
3. **One far place that's always open makes a long wait slow.** To that city, add node 90000, with a
   road of 5,000 to node 0 and a k0 that costs 600 and has no hours. The route doesn't use it, but
   takes 16 s and 800 MB in place of 0.3 s.
4. **Hours that never matter make a mall slow.** Node 0 offers 22 kinds, and roads of 5 lead from it
   to x at node 1 and y at node 2. Each service costs 10. A round trip from 0 with all 24 is instant.
   With the 22 open from 0 to 100,000 it takes 8 s and 1.1 GB, and that doubles with each errand.

### What I tried
- 120,000 random towns against a model of my own, with and without waiting at home. They had up to 14
  nodes and 7 errands, with conditions, one-way and free roads, many ties, several periods, deadlines
  and times up to the largest `u32`. Every end, stop, leg, start and failure agreed.
- About 3,400 random trips on 10,000 nodes, each timed with and without one kind that opens late, or
  with and without hopeless and shut places. Two of the first sort took 16 and 24 times as long, but
  under 0.3 s. Hopeless and shut places kept within their limit, as did 400,000 hopeless ones beside
  the city.
- About 60 city trips with late openings, breaks, daily hours, conditions and deadlines.
- A released program that imports the package, and relies on the lemma about waiting at home. It tried
  64 and 65 errands, empty and odd kinds, a town of no nodes, and a route that ends past `u32`.

## 2027-01-09, a second review, at bf9c3b7
Two more bugs, both of speed. I found no wrong route, time, cost or failure. The bug above is still
open, and "the city" and "the city trip" are as above. Long searches ran about half as long again for
me as the times above and in README.md, so compare these times with each other.

### Bug: with hours, it can take minutes to name an errand that no place offers
**Input.** Open every service of the city from 9:00 to 17:00 each day, as above. Plan the city trip with
`departure: 55_800`, and add "florist", which no place offers, to its errands. A typo would do the same.

**The right answer** is "no reachable place offers florist", at once. NOTES.md says that this failure
ignores the clock, and with no hours it takes 0.3 s. README.md warns of slow refusals only for a conflict
or a lack of time.

**What it did.** It gave that answer after 176 s, using 1.4 GB. It's not just the bug above again, since
the second row has no wait, and its hours never matter. An errand that's never open is as slow to name.

| Services | Trip | Answer | Time | With no hours |
|-|-|-|-:|-:|
| 9:00 to 17:00 each day | With florist, at 55,800 | No reachable place | 176 s | 0.3 s |
| Only numbers 40 to 47, each open from 0 to 86,400 | With florist, at 0 | No reachable place | 33 s | 0.35 s |
| 9:00 to 17:00 each day, but every k7 has `hours: []` | The city trip, at 55,800 | No time for k7 | 82 s | |

### Bug: one place that has shut for good makes a refusal seven times as slow
**Input.** Take `city_with_a_fork()` of test/city.stet. For each i in `0..6`, add node 90003 + i, with a
two-way road of 10,000 × 3^i to node 0, and a k0 that costs 600. Plan a trip from 30100 to 90002 with k0
to k5, x and y, and `departure: 1000`. It's refused in 8.4 s, since x and y conflict. Now add a free y at
node 30100, which is open only from 0 to 500.

**The right answer** is "there's no time to do x and y on one trip", in at most about 25 s. README.md
says that places which have shut for good before you leave don't make a trip take more than about three
times as long, and the ticket on hours asked for that. Neither leaves out trips that are refused.

**What it did.** It gave that answer after 59 s. With just the first three far nodes it took 49 s, with
one 33 s, and with none 26 s. Without the shut place, each of those took 8 or 9 s. This is the lesser
bug, since it needs a conflict too, and the shut place does change which failure is right.

### More inputs for the first review's bug
Try these on any fix for it. The answers are right, and a throwaway C++ program that makes one pass over
the town for each set of errands agreed with them.
- **A lunch break is as slow as a night.** Open every service from 9:00 to 12:30 and from 14:00 to 18:00
  each day. Leaving at 11:00 (39,600), the city trip waits once and ends at 52,880. It takes 130 s and
  1.1 GB, where the C++ program takes 6 s. It took from 55 to 140 s at 10:30, 10:45 and 11:30, and 1 s at
  10:15.
- **A deadline doubles it.** The trip at 15:30 with `deadline: 120_600` takes 272 s to name every errand
  but k2. README.md does warn that such a refusal may take a search for each errand.

### A known gap, for the owner to decide
**Hours that never matter slow a fixed order,** which README.md calls quick without them. Give the city's
service i the kind "k{i % 64}", and do all 64 in order. That takes 0.4 s, or 17 s if every service is open
from 0 to 1,000,000. The list is far longer than the eight that the package is for.

### What I tried
All of it was through a program that imports the package.
- 30,000 trips in towns of 36 to 441 nodes with 5 to 10 errands, which is larger than the first review's.
  They had one-way and free roads, ties, conditions, hours and deadlines, and each was planned with and
  without waiting at home. Every end agreed with the C++ program, as did whether there was a route, and
  each errand in a "no time to do" list was needed. Replaying each route showed that its legs were
  cheapest, its times were true, and no later start would do. A trip that was planned again got the same
  answer.
- About 1,700 city trips with one kind that opens late, and with conditions, rare places or free
  services. None took over 4 s, though some of the quickest took 20 times as long as with no hours.
- 551 city trips with shop hours by kind or by place, lunch breaks, rare kinds and deadlines. I stopped
  17 at 40 s. All of those had eight errands, and 16 had a lunch break.
- Fixed orders of 16 to 40 errands that miss a deadline, and a year of daily hours. Each took under 2 s.
- `tasks.isolated`, as README.md advises. Limits on CPU time and on memory each stopped a slow trip, and
  the town then gave the usual answers, also to four tasks that shared it.
