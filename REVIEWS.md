# Reviews

## Independent review, 2027-01-06
I read the spec against the code and the claims, tried slips against the prover, and called the package from built programs.

### Bugs
1. **A try that was turned away took other callers with it.** One caller asks with `0s` and allowance 0 for more than is free, while another asks with `0s` for what is free. The second should be granted, and was refused 199,980 times in 200,000. This is fixed, and it's proved that a try never stands in line.
2. **A long line for one resource slowed the calls for all others.** With 20,000 waiting for gpu, a release that granted 20,000 waiters for cpu locked the pool for 4 s. Now a grant that passes nobody, or a release that nobody is waiting for, doesn't go through the line. What's still slow is below.

### Claims that said too little
`wait`, `collect` and `acquire` could fail for no reason, and `give_back` could change the holder's name, with every claim still proved. The code did neither, and claims now rule them out. How long a wait lasts, and which Problem it fails with, are still only tested.

### For the owner to decide
These have since been settled. README.md has today's timings for long lines, and NOTES.md has the rest as rules.
- **Long lines are still slow.** With 20,000 waiting:

  | Work | Time |
  |-|-|
  | Serving them all | 8 s |
  | All of them timing out | 9 s with allowance 0, and 0.7 s with allowance 5 |
  | 20,000 handovers of another resource, each from a holder to one waiter | 18 s |
  | One release that lets 20,000 more pass a waiter whose allowance is a million | 4 s, with the pool locked |

- **A holder that asks again can block itself.** Hold 1 of 3 cpu, let another caller wait for 3 cpu and 1 ram with allowance 0, and then ask for 1 ram. Each waits for the other until one times out.
- **All of a resource is saved, however little the waiter wants.** In that case all 100 ram were free, and the waiter wanted 1.
- **A shrink turns away waiters that want more than the new capacity,** even if it grows again at once.
- **A grant panics if it's released inside another pool's block,** or dropped after its own block has ended.

### Tried, with nothing found
- Stopping callers partway through their calls, 571 times at a memory limit and 400 times at a CPU limit. Nothing stayed held or saved.
- Polling with `wait(0s)` or `acquire(…, 0s)` on the holder's core, and waiting on a granted ticket after a deadline.
- Zero amounts, unknown resources, and a give back whose total overflows.

## Independent review after taking more, 2027-01-07
I read the code and the claims, called the package from built programs, and tried slips against the prover. I changed no code.

### Bugs
1. **A loop of tries hangs its core while the resource is shrunk below what it asks for.**
   - Input: make a pool with 4 cpu, and shrink it to 2. One task calls `acquire` for 4 cpu with `0s` in a loop, and goes round again on any failure. Another task on the same core sleeps for 10 ms, and then grows cpu to 8.
   - Right answer: the loop is granted after about 10 ms. NOTES.md says that an `acquire` with 0s that's turned away "lets other tasks run before it fails", and README.md says so of "a loop of refused tries". The same loop does end after 10 ms with `take_more`, or when the cpu is held and not shrunk.
   - What it did: it failed with `:too_large` 63 million times, until I ended the loop after 5 s. The other task didn't run until then, so without that limit it would never end.
2. **A waiter for many resources locks the pool for a time in the square of their number.**
   - Input: make a pool of 50,000 resources, "file 0" to "file 49999", with 1 of each, as test/full_size.stet does. One request holds them all, a second asks for them all with allowance 0, and the first releases.
   - Right answer: the second is granted in well under a second. Acquiring that bundle takes 16 ms, the line has one waiter, and README.md gives no limit on a bundle's size.
   - What it did: that one release took 35 s, with the pool locked. It took 1 s for 10,000 files, and over 4 minutes for 100,000 on a busy machine.
   - The same waiter is slow if 50,000 grants hold one file each. One call of `blockers()` took 6 s, though README.md says that it's in proportion to the pool, and gives 5 ms for 50,000 blockers. Releasing those grants in order took 16 s.

### For the owner to decide
README.md names each of these, but they could hurt a user.
- **A line of lenders with different amounts is far slower than README.md's table says.** With 64 GiB of memory counted in bytes, each request asks for a random amount up to 32 GiB with allowance 0, and they're collected and released in order. The table gives 0.3 s for 5,000 different bundles, and 50 s for 50,000.

  | Waiters | If none lends | If all lend |
  |-|-|-|
  | 5,000 | 0.02 s | 4 s |
  | 50,000 | 0.2 s | Stopped after 15 minutes |

- **A crowd is slow if its members take more.** 50,000 wait for 1 of 8 cpu and a little of a plentiful memory, and each takes 1 more memory once it's granted. Serving them took 19 s with a large allowance, and 49 s if they lend, on a busy machine. With allowance 5 and no lending it's quick, but only 13 of 10,000 got their extra.
- **A holder can be refused an extra for the sake of a waiter that's waiting for that holder.** ann holds 1 of 4 connections, and bo waits for 4 connections and 1 memory with allowance 0. ann was refused 1 memory 1,000 times, with all 8 free. If ann retries until it succeeds, both are stuck until bo gives up. The ticket doesn't mention waiters.
- **A second lender can wait for what was lent.** bo and cy each wait for 1 of 2 gpu and 4 of 10 memory, lending with allowance 0, and di borrows 6 memory. When the gpus come back, cy has to wait for di or bo.

### Claims that say less than README.md did
Every claim was still proved with these three slips in place: `collect` reports a shrink's refusal as `:timed_out`, a refused `take_more` gives the list back out of the grant, and every task is taken to be canceled. The code has none of them, and the tests fail with them in. README.md now lists all three as only tested.

### Tried, with nothing found
- 320,000 jobs on 4 real cores, with lending, extras, timeouts, deadlines, panics, changes of capacity, and an empty and a non-ASCII resource name. Nothing was overfilled or left held, no wake was lost, and nobody timed out early.
- Stopping work 300 times at a CPU or memory limit while it asked for, or took more of, thousands of resources. Nothing stayed held or saved.
- The largest and smallest amounts in an extra, before and after a shrink to 0, and timeouts from -5 s to the largest Duration.
- Taking more under another pool, grants left over from a `tasks.map` that failed, and loops of `collect(0s)` or of `take_more` in a canceled task.
