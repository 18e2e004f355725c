# Reviews

## 2027-01-07, of c2b05fc
Four bugs, all of them splits that cut far more than they should, with no warning. No panic, hang, wrong count, broken pin or overspent budget was seen.

**What I tried,** from a separate program that imports the package:
- 40,000 generated problems of up to 400 nodes, with weights up to the largest Int. I checked dealing, single moves, parts in use and "never worse" by counts of my own, and `renumber` against a model. All held.
- 700 problems of 40,000 nodes and about 160 of 400,000, for panics and times, and a few of a million. The slowest call took 46 s: a million-node mesh in 100,000 parts with one pin, which takes 20 s without it.
- Graphs built from a known split, with many ties, and changing just the seed, a pin, the imbalance, the budget or the costs.
- README.md's examples, an empty graph, a million parts and the largest imbalance.

Below, nodes weigh 1, the seed is 0, the imbalance is the default and there are no pins, unless they're given. In *k clusters of c*, cluster i is nodes ci to ci + c − 1, with an edge of 1,000 between every two of them. The edges are listed in increasing order of (a, b), with a < b. After them, for i from 1 to k − 1, an edge of 1 joins node ci − 1 to node ci. With a part for each cluster, that's balanced at any imbalance, and cuts k − 1.

### Bugs, worst first
**1. `refine` doesn't mend a plainly bad split when the parts are full.** With equal nodes, they're full at the default imbalance whenever they divide evenly into parts of up to 33.
- Input: 3 clusters of 20, in 3 parts. Each node starts in its cluster's part, except that node 5 is in part 1, node 25 in part 2 and node 45 in part 0. That's balanced, and cuts 57,002.
- Right answer: send those three home, which is balanced and cuts 2. NOTES.md says that refining "mends a plainly bad one even if the limits leave no room, unless it can find no other split that's balanced". Here any swap is balanced.
- It did: 57,000, for each of seeds 0 to 5. So did `rebalance` on the largest budget. At an imbalance of 0.05, `refine` gives 2.
- Likewise, 64 clusters of 20, with each one's sixth node in the next part round, go from 1,216,063 to 1,216,000, and not to 63. A 100 × 100 mesh with node v in part v mod 400 goes from 19,800 to 16,882, where `split` finds 4,271 within the same limit.

**2. `split` tears tight clusters apart at the default imbalance, once there are a few hundred of them.**
- Input: 256 clusters of 50, in 256 parts.
- Right answer: a cut of 255, or near it. SPEC.md asks for few crossing edges, and `split` itself finds 255 at an imbalance of 0 or 0.01, which leave less room.
- It did: 10,987,229, with 27 clusters broken. Refining that result changes nothing in its cut. Four of seeds 1 to 5 give over 5 million too.
- Likewise, 128 clusters of 34 cut 5,587,106, and not 127. 1,000 clusters of 50 cut 54,208,858, and not 999, and over 38 million for each of seeds 1 to 5. Clusters of 20 or 32 were right at each count tried, up to 500.

**3. With no imbalance and large weights, `refine` scrambles a nearly perfect split, and `split` cuts most edges.**
- Input: a chain of 10,000 nodes with edges of 1, in 16 parts at an imbalance of 0. Node v weighs 1,000,000 + (v² mod 100,003), and starts in part ⌊v / 625⌋. That cuts 15, and has 0.06% of the weight over the limits.
- Right answer: a balanced split that cuts a few hundred at most. Balance may cost any cut, but doesn't need this one: `refine` reaches a balanced 494 from the scattered start v mod 16. README.md also says that it "moves few nodes to mend a nearly good one".
- It did: `refine` moves 7,521 nodes, and cuts 8,176 of the 9,999 edges. Refining that result again gives a balanced 419. `split` cuts 6,753, and over 2,400 for each of seeds 1 to 4.

**4. One pin can ruin a split, though a single pin only decides a part's number.**
- Input: 64 clusters of 20, in 64 parts, with node 640 pinned to part 0.
- Right answer: 63, as without the pin. Putting cluster i in part (i + 32) mod 64 keeps the pin, is balanced and cuts 63.
- It did: 494,061, with 26 clusters broken. Refining leaves that cut as it is. Five of seeds 0 to 7 give over 300,000.
- Likewise, 200 clusters of 50 cut 199 with no pin, and 9,123,180 with node 5,000 pinned to part 0.

### For the owner to decide
README.md or NOTES.md names each of these gaps, so they aren't counted as bugs.
- **A machine can't be taken away.** `renumber` refuses a running split that names a part outside the goal, as `refine` and `rebalance` refuse such a start. So no call helps to limit what moves when going from 17 machines to 16.
- **Slightly uneven costs can multiply the cut.** Take a 200 × 200 mesh in its 16 blocks, where nodes in rows and columns 20 to 69 weigh 4. It cuts 1,200, with 5,268 over the limits. A budget of 5,000 leaves 268 over, and cuts 1,375. If node v costs its weight × (95 + 37v mod 11), a budget of 500,000 leaves 75 over, and cuts 11,294. Is so little overload worth eight times the traffic?
- **Large, varied weights with no imbalance stop `refine`.** A 100 × 100 mesh has node v in part v mod 4, and each four nodes in a row share a random weight from 1 to 2 billion. It cuts 9,900 before and after, where quarters would cut about 200.
- **More imbalance can cut more,** except against the default. 128 clusters of 34 cut 701,124 at 0.2, and 1,002,123 at 0.3.
- **`rebalance` can take longer than README.md's slowest figure,** which is 3.3 times `refine`. From scattered starts on 400,000 nodes, it took 4 to 6 times as long, though under 3 s. The worst was small trees with uneven weights, in 4,000 parts, on a budget of a tenth of the weight.
