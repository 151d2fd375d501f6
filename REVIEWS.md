# Reviews

## 2027-01-09, at 69f0417
One bug, which is of speed. I found no wrong route, time, cost or failure.

"The city" is that of test/city.stet, and "the city trip" goes from node 30100 to node 45150 with all
eight errands. With no hours it takes 0.3 s and under 70 MB. Times are for `stet build`'s program.

### Bug: one overnight wait makes eight errands take two minutes
**Input.** Give every service of the city the same hours, 9:00 to 17:00 for a week, in seconds:
`Period { opens: 32_400 + 86_400 * day, closes: 61_200 + 86_400 * day }` for each day in `0..7`. Plan
the city trip with `departure: 55_800`, which is 15:30. It has no conditions or deadline.

**The right answer** is a route that ends at 121,280, within seconds. It does five errands that day,
waits once, and does three the next morning. README.md says that the package is for lists of up to
about eight and that "one long wait is quick". It warns that "other hours" can be slow, but these are
the most ordinary hours there are, and its slowest time with hours is 18 s. A throwaway C program that
makes one pass over the town for each of the 256 sets of errands found the same end in 2 s.

**What it did.** It gave that route after 124 s, using 1.4 GB, with or without `waits_at_home`. Each
trip below has just one wait too.

| Every place's hours | Departure | Ends | Time | Peak memory |
|-|-|-:|-:|-:|
| 9:00 to 17:00 each day | 7:00, 12:00 or 18:00 (12:00 has no wait) | | under 1 s | 100 MB |
| The same | 15:00 (54,000) | 119,603 | 46 s | 1.5 GB |
| The same | 15:30 (55,800) | 121,280 | 124 s | 1.4 GB |
| The same | 16:00 (57,600) | 123,209 | 46 s | 570 MB |
| 0 to 5,000, and 20,000 to 30,000 | 0 | 22,480 | 99 s | 1.0 GB |

### Known gaps, for the owner to decide
README.md or NOTES.md names each of these, so I don't count them as bugs.
1. **Waiting at home can leave nearly all of the wait at the door, though another route would have
   none.** Take two-way roads 0–1 costing 4, 1–2 costing 6 and 1–3 costing 2. A pharmacy at 1 costs 3
   and is open from 1000 to 2000. Node 3 has two cash machines that cost 1: the first is open from 0
   to 110, and the second always. A trip from 0 to 2 with both errands and a departure of 100 asks to
   wait at home. It's sent to the first machine, sets out at 103, waits 888 and costs 906. Without
   that machine it sets out at 991, costs 18, and ends at the same 1009. Should ties between routes
   go to the one that can set out latest? This bears on the open question in NOTES.md.
2. **It can also keep travel that only filled the wait.** In the city, open every k0 from 20,000 to
   30,000. Asking, the city trip sets out at 10,947 and costs 10,356. With a departure of 12,699 it
   costs 8,604, and ends at the same 21,303. The ticket does ask for the same roads and stops.
3. **One far place that's always open makes a long wait slow.** To that city, add node 90000, with a
   road of 5,000 to node 0 and a k0 that costs 600 and has no hours. The route doesn't use it, but
   takes 16 s and 800 MB in place of 0.3 s.
4. **Hours that never matter make a mall slow.** Node 0 offers 22 kinds, and roads of 5 lead from it
   to x at node 1 and y at node 2. Each service costs 10. A round trip from 0 with all 24 is instant.
   With the 22 open from 0 to 100,000 it takes 8 s and 1.1 GB, and that doubles with each errand.

### What I tried
- 120,000 random towns against a model of my own, with and without waiting at home. They had up to 14
  nodes and 7 errands, with conditions, one-way and free roads, many ties, several periods, deadlines
  and times up to the largest `u32`. Every end, stop, leg, start and failure agreed.
- About 3,400 random trips on 10,000 nodes, each timed with and without one kind that opens late, or
  with and without hopeless and shut places. Two of the first sort took 16 and 24 times as long, but
  under 0.3 s. Hopeless and shut places kept within their limit, as did 400,000 hopeless ones beside
  the city.
- About 60 city trips with late openings, breaks, daily hours, conditions and deadlines.
- A released program that imports the package, and relies on the lemma about waiting at home. It tried
  64 and 65 errands, empty and odd kinds, a town of no nodes, and a route that ends past `u32`.
