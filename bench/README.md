# Timings
main.stet times one request on a made-up map, and its heading describes the maps. Build it from the
project's top folder, and give it the arguments in a row below:

```sh
stet build bench/main.stet -o tmp/bench
tmp/bench grid 12
```

It prints each plan's prices, and how long the request took. The memory is the peak for the whole
process, measured from outside. These figures are from one machine, so take them as a rough guide.

## The best plan
| Arguments | Map | Uncertain roads | Branches | Time | Memory |
|-|-|-:|-:|-:|-:|
| `grid 12` | A grid of 500,000 roads | 12 | 12 | 1.1 s | 110 MB |
| `passes 40` | A row of passes | 40 | 81 | 1 ms | under 15 MB |
| `bridges 13` | A river with 12 bridges, and then a pass | 13 | 25 | 21 s | 980 MB |
| `farms 500000` | One pass, and dead ends at the start | 500,000 | 2 | 60 ms | 90 MB |
| `tangle 21` | Seven places, all joined by uncertain roads | 21 | 61,514 | 2.7 s | 410 MB |
| `stages 20` | A line of stages, each with a shortcut | 20 | 1,048,576 | 8 s | 650 MB |

## Ceilings and trade-offs
The arguments alone time `plan`. Add the row's ceiling to time `plan_within`, as in
`tmp/bench grid 12 31166`, or the word `trade-offs` to time `trade_offs`. Each ceiling is from the
middle of the trade-offs, and the memory is that of `trade_offs`.

| Arguments | Map | Uncertain roads | Ceiling | `plan` | `plan_within` | `trade_offs` | Plans | Memory |
|-|-|-:|-:|-:|-:|-:|-:|-:|
| `grid 12` | A grid of 500,000 roads | 12 | 31166 | 1.1 s | 1.1 s | 1.1 s | 10 | 110 MB |
| `passes 40` | A row of passes | 40 | 10527 | 1 ms | 1 ms | 20 ms | 51 | under 15 MB |
| `bridges 10` | A river with 9 bridges, and then a pass | 10 | 10019 | 0.4 s | 0.4 s | 0.4 s | 17 | 32 MB |
| `banks 10` | A river whose banks are webs of roads | 10 | 1068356 | 1.1 s | 3.2 s | 10 s | 109 | 280 MB |
| `town 20000` | A pass, and a town with one way out | 20,001 | 300000 | 70 ms | 70 ms | 80 ms | 2 | 100 MB |
| `suburb 9` | A pass, and a town with two ways out | 10 | 300000 | 0.3 ms | 8 s | 8 s | 2 | 140 MB |
| `doubling 8` | Stages that double in length | 8 | 14400 | 2 ms | 6 ms | 60 ms | 175 | under 15 MB |
| `region 200000` | The same, and 200,000 unused roads | 8 | 14400 | 30 ms | 20 ms | 0.1 s | 175 | 50 MB |
| `doubling 10` | Stages that double in length | 10 | 57620 | 10 ms | 40 ms | 1 s | 726 | 150 MB |
| `doubling 12` | Stages that double in length | 12 | 230840 | 50 ms | 0.2 s | 24 s | 2,973 | 2.6 GB |

A ceiling can be far slower than none. `suburb 11` takes 0.4 ms, but `suburb 11 300000` takes
3 minutes and 2.3 GB to choose the one sure road.

## Updates
The last two arguments are a road's number and its new percent chance of closure. An update takes
about as long as `Plan.from_tree` does on the same tree.

| Arguments | Branches | `Plan.from_tree` | `with_forecast` |
|-|-:|-:|-:|
| `stages 16 31 50` | 65,536 | 0.1 s | 0.1 s |
| `stages 20 39 50` | 1,048,576 | 2.8 s | 2.6 s |
