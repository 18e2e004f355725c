# Reviews
Bugs 1, 2, 4, 5 and 6 below have been fixed. The owner has asked for no change on bug 3, or on the other points.

## 2027-01-07, of c2b05fc
Four bugs, all of them splits that cut far more than they should, with no warning. No panic, hang, wrong count, broken pin or overspent budget was seen.

**What I tried,** from a separate program that imports the package:
- 40,000 generated problems of up to 400 nodes, with weights up to the largest Int. I checked dealing, single moves, parts in use and "never worse" by counts of my own, and `renumber` against a model. All held.
- 700 problems of 40,000 nodes and about 160 of 400,000, for panics and times, and a few of a million. The slowest call took 46 s: a million-node mesh in 100,000 parts with one pin, which takes 20 s without it.
- Graphs built from a known split, with many ties, and changing just the seed, a pin, the imbalance, the budget or the costs.
- README.md's examples, an empty graph, a million parts and the largest imbalance.

Below, nodes weigh 1, the seed is 0, the imbalance is the default and there are no pins, unless they're given. In *k clusters of c*, cluster i is nodes ci to ci + c − 1, with an edge of 1,000 between every two of them. The edges are listed in increasing order of (a, b), with a < b. After them, for i from 1 to k − 1, an edge of 1 joins node ci − 1 to node ci. With a part for each cluster, that's balanced at any imbalance, and cuts k − 1.

### Bugs, worst first
**1. `refine` doesn't mend a plainly bad split when the parts are full.** With equal nodes, they're full at the default imbalance whenever they divide evenly into parts of up to 33.
- Input: 3 clusters of 20, in 3 parts. Each node starts in its cluster's part, except that node 5 is in part 1, node 25 in part 2 and node 45 in part 0. That's balanced, and cuts 57,002.
- Right answer: send those three home, which is balanced and cuts 2. NOTES.md says that refining "mends a plainly bad one even if the limits leave no room, unless it can find no other split that's balanced". Here any swap is balanced.
- It did: 57,000, for each of seeds 0 to 5. So did `rebalance` on the largest budget. At an imbalance of 0.05, `refine` gives 2.
- Likewise, 64 clusters of 20, with each one's sixth node in the next part round, go from 1,216,063 to 1,216,000, and not to 63. A 100 × 100 mesh with node v in part v mod 400 goes from 19,800 to 16,882, where `split` finds 4,271 within the same limit.

**2. `split` tears tight clusters apart at the default imbalance, once there are a few hundred of them.**
- Input: 256 clusters of 50, in 256 parts.
- Right answer: a cut of 255, or near it. SPEC.md asks for few crossing edges, and `split` itself finds 255 at an imbalance of 0 or 0.01, which leave less room.
- It did: 10,987,229, with 27 clusters broken. Refining that result changes nothing in its cut. Four of seeds 1 to 5 give over 5 million too.
- Likewise, 128 clusters of 34 cut 5,587,106, and not 127. 1,000 clusters of 50 cut 54,208,858, and not 999, and over 38 million for each of seeds 1 to 5. Clusters of 20 or 32 were right at each count tried, up to 500.

**3. With no imbalance and large weights, `refine` scrambles a nearly perfect split, and `split` cuts most edges.**
- Input: a chain of 10,000 nodes with edges of 1, in 16 parts at an imbalance of 0. Node v weighs 1,000,000 + (v² mod 100,003), and starts in part ⌊v / 625⌋. That cuts 15, and has 0.06% of the weight over the limits.
- Right answer: a balanced split that cuts a few hundred at most. Balance may cost any cut, but doesn't need this one: `refine` reaches a balanced 494 from the scattered start v mod 16. README.md also says that it "moves few nodes to mend a nearly good one".
- It did: `refine` moves 7,521 nodes, and cuts 8,176 of the 9,999 edges. Refining that result again gives a balanced 419. `split` cuts 6,753, and over 2,400 for each of seeds 1 to 4.

**4. One pin can ruin a split, though a single pin only decides a part's number.**
- Input: 64 clusters of 20, in 64 parts, with node 640 pinned to part 0.
- Right answer: 63, as without the pin. Putting cluster i in part (i + 32) mod 64 keeps the pin, is balanced and cuts 63.
- It did: 494,061, with 26 clusters broken. Refining leaves that cut as it is. Five of seeds 0 to 7 give over 300,000.
- Likewise, 200 clusters of 50 cut 199 with no pin, and 9,123,180 with node 5,000 pinned to part 0.

### For the owner to decide
README.md or NOTES.md names each of these gaps, so they aren't counted as bugs.
- **A machine can't be taken away.** `renumber` refuses a running split that names a part outside the goal, as `refine` and `rebalance` refuse such a start. So no call helps to limit what moves when going from 17 machines to 16.
- **Slightly uneven costs can multiply the cut.** Take a 200 × 200 mesh in its 16 blocks, where nodes in rows and columns 20 to 69 weigh 4. It cuts 1,200, with 5,268 over the limits. A budget of 5,000 leaves 268 over, and cuts 1,375. If node v costs its weight × (95 + 37v mod 11), a budget of 500,000 leaves 75 over, and cuts 11,294. Is so little overload worth eight times the traffic?
- **Large, varied weights with no imbalance stop `refine`.** A 100 × 100 mesh has node v in part v mod 4, and each four nodes in a row share a random weight from 1 to 2 billion. It cuts 9,900 before and after, where quarters would cut about 200.
- **More imbalance can cut more,** except against the default. 128 clusters of 34 cut 701,124 at 0.2, and 1,002,123 at 0.3.
- **`rebalance` can take longer than README.md's slowest figure,** which is 3.3 times `refine`. From scattered starts on 400,000 nodes, it took 4 to 6 times as long, though under 3 s. The worst was small trees with uneven weights, in 4,000 parts, on a budget of a tenth of the weight.

## 2027-01-07, a second review, of c4ee757
The code is the same as above. Two more bugs: `rebalance` misses a balance that's one move away, and `split` depends heavily on how an edge's weight is written. No panic, hang or overspent budget was seen.

**What I tried,** from a separate program that imports the package, where the review above didn't look:
- About 5,000 problems built from a known split and then disturbed, with a budget that pays to undo that. They had up to 40,000 nodes, some very heavy, and three kinds of cost.
- The same graph written in two ways: edges repeated or added up, listed in both directions, nodes renumbered, and weights scaled.
- 1,000 problems of up to 62,500 equal nodes, for rule 13 of NOTES.md and "the heaviest part gives first". Both held.
- Nodes heavier than the limit, weightless nodes, a hub tied to every node, separate components, trees, negative seeds, and a start with every node in one part.
- For times, 700 calls of `rebalance` on 100,000 nodes with odd weights and costs, complete graphs of 2,500 nodes, and a million nodes with hubs or with 99% pinned. The slowest call took 40 s.

I read `renumber` and found nothing, but didn't run it again. The defaults below are those of the review above, and a chain joins each node to the next by an edge of 1.

### Bugs, worst first
**5. On a large graph, `rebalance` moves thousands of light nodes and stays unbalanced, where the budget pays for one move that balances it.**
- Input: a chain of 20,000 nodes in 2 parts. Nodes 0 and 1 weigh 30,000 each. Nodes 0 to 9,999 start in part 0, and the rest in part 1, which leaves 28,800 over the limits. The budget is 30,000, and no costs are given.
- Right answer: move node 0. That costs 30,000, is balanced and cuts 2. README.md says that `rebalance` "seeks the best split that the budget pays for", with overload first. It does give this answer for a chain of 16,000 nodes, split in the middle, with the same two heavy nodes and budget.
- It did: it moves all 9,998 light nodes of part 0, keeps both heavy ones there, and leaves 18,802 over. A budget of 39,000 gives the same, and so do seeds 1 to 5. The result isn't marked balanced, but it looks as if the budget were too small. Rule 12 is met only because the light moves leave too little for the heavy one.
- Likewise, take a 200 × 200 mesh in its top and bottom halves, where nodes 0 and 1 weigh a million, as does the budget. It moves 19,998 nodes, spends 2% of the budget and leaves 949,402 of 969,400 over. On a 100 × 100 mesh, it moves one node and is balanced.
- With a budget of 60,000, the chain is balanced and cuts 2, but 18,799 nodes move, at a cost of 48,798. `refine` moves as many.

**6. `split` cuts up to 80 times as much when an edge is repeated as when its weights are added up.** A caller who lists an edge for each message gives such a graph.
- Input: 1,000 nodes in 2 parts. First, for each v in order, an edge of 1 joins v to (37v + 1) mod 1,000. Then, for each v from 0 to 998 except 499, an edge of 1 from v to v + 1 is listed 1,000 times in a row.
- Right answer: 502, with nodes 0 to 499 in one part. README.md says to list an edge once because it has no direction, and NOTES.md says that "edges between the same two nodes add up". With each run written as one edge of 1,000, `split` gives 502 for each of seeds 0 to 5.
- It did: 41,232, with no warning, and over 34,000 for each of seeds 1 to 5. `refine` leaves that split as it is, but takes it to 502 when given the added-up graph.
- Likewise, runs of 100 give 4,332, and not 502. The order matters too: one shuffle of the edges gave 502 for runs of 1,000, and 768 for runs of 100.

### For the owner to decide
NOTES.md names each of these gaps, so they aren't counted as bugs. Each is on a 200 × 200 mesh.
- **One node that's too heavy leaves machines idle,** since there's no lower limit. In 16 parts, with node 20,100 weighing 40,000, `split` gives seven parts a single node of weight 1, and eight others about 5,000 each. Those fifteen could have had 2,667 each.
- **A new machine can get no work.** Start from the 64 blocks, and ask for 65 or 66 parts. That's still balanced, so `refine` and `rebalance` leave the new parts empty, on any budget. Asking for 67 gives work to all three.
- **A generous budget is spent on tiny gains.** Start from the 16 blocks, with node 20,100 weighing 10,000. On a budget of 5,000, `rebalance` spends 2,499 and cuts 1,182. On a billion, it spends 12,648 and cuts 1,181, with the same overload.
