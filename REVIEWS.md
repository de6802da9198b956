# Reviews

## Independent review, 2027-01-06
I read the spec against the code and the claims, tried slips against the prover, and called the package from built programs.

### Bugs
1. **A try that was turned away took other callers with it.** One caller asks with `0s` and allowance 0 for more than is free, while another asks with `0s` for what is free. The second should be granted, and was refused 199,980 times in 200,000. This is fixed, and it's proved that a try never stands in line.
2. **A long line for one resource slowed the calls for all others.** With 20,000 waiting for gpu, a release that granted 20,000 waiters for cpu locked the pool for 4 s. Now a grant that passes nobody, or a release that nobody is waiting for, doesn't go through the line. What's still slow is below.

### Claims that said too little
`wait`, `collect` and `acquire` could fail for no reason, and `give_back` could change the holder's name, with every claim still proved. The code did neither, and claims now rule them out. How long a wait lasts, and which Problem it fails with, are still only tested.

### For the owner to decide
These have since been settled. README.md has today's timings for long lines, and NOTES.md has the rest as rules.
- **Long lines are still slow.** With 20,000 waiting:

  | Work | Time |
  |-|-|
  | Serving them all | 8 s |
  | All of them timing out | 9 s with allowance 0, and 0.7 s with allowance 5 |
  | 20,000 handovers of another resource, each from a holder to one waiter | 18 s |
  | One release that lets 20,000 more pass a waiter whose allowance is a million | 4 s, with the pool locked |

- **A holder that asks again can block itself.** Hold 1 of 3 cpu, let another caller wait for 3 cpu and 1 ram with allowance 0, and then ask for 1 ram. Each waits for the other until one times out.
- **All of a resource is saved, however little the waiter wants.** In that case all 100 ram were free, and the waiter wanted 1.
- **A shrink turns away waiters that want more than the new capacity,** even if it grows again at once.
- **A grant panics if it's released inside another pool's block,** or dropped after its own block has ended.

### Tried, with nothing found
- Stopping callers partway through their calls, 571 times at a memory limit and 400 times at a CPU limit. Nothing stayed held or saved.
- Polling with `wait(0s)` or `acquire(…, 0s)` on the holder's core, and waiting on a granted ticket after a deadline.
- Zero amounts, unknown resources, and a give back whose total overflows.

## Independent review after taking more, 2027-01-07
I read the code and the claims, called the package from built programs, and tried slips against the prover. I changed no code.

The bugs in this review and the next have since been fixed, and their questions settled. README.md has today's timings.

### Bugs
1. **A loop of tries hangs its core while the resource is shrunk below what it asks for.**
   - Input: make a pool with 4 cpu, and shrink it to 2. One task calls `acquire` for 4 cpu with `0s` in a loop, and goes round again on any failure. Another task on the same core sleeps for 10 ms, and then grows cpu to 8.
   - Right answer: the loop is granted after about 10 ms. NOTES.md says that an `acquire` with 0s that's turned away "lets other tasks run before it fails", and README.md says so of "a loop of refused tries". The same loop does end after 10 ms with `take_more`, or when the cpu is held and not shrunk.
   - What it did: it failed with `:too_large` 63 million times, until I ended the loop after 5 s. The other task didn't run until then, so without that limit it would never end.
2. **A waiter for many resources locks the pool for a time in the square of their number.**
   - Input: make a pool of 50,000 resources, "file 0" to "file 49999", with 1 of each, as test/full_size.stet does. One request holds them all, a second asks for them all with allowance 0, and the first releases.
   - Right answer: the second is granted in well under a second. Acquiring that bundle takes 16 ms, the line has one waiter, and README.md gives no limit on a bundle's size.
   - What it did: that one release took 35 s, with the pool locked. It took 1 s for 10,000 files, and over 4 minutes for 100,000 on a busy machine.
   - The same waiter is slow if 50,000 grants hold one file each. One call of `blockers()` took 6 s, though README.md says that it's in proportion to the pool, and gives 5 ms for 50,000 blockers. Releasing those grants in order took 16 s.

### For the owner to decide
README.md names each of these, but they could hurt a user.
- **A line of lenders with different amounts is far slower than README.md's table says.** With 64 GiB of memory counted in bytes, each request asks for a random amount up to 32 GiB with allowance 0, and they're collected and released in order. The table gives 0.3 s for 5,000 different bundles, and 50 s for 50,000.

  | Waiters | If none lends | If all lend |
  |-|-|-|
  | 5,000 | 0.02 s | 4 s |
  | 50,000 | 0.2 s | Stopped after 15 minutes |

- **A crowd is slow if its members take more.** 50,000 wait for 1 of 8 cpu and a little of a plentiful memory, and each takes 1 more memory once it's granted. Serving them took 19 s with a large allowance, and 49 s if they lend, on a busy machine. With allowance 5 and no lending it's quick, but only 13 of 10,000 got their extra.
- **A holder can be refused an extra for the sake of a waiter that's waiting for that holder.** ann holds 1 of 4 connections, and bo waits for 4 connections and 1 memory with allowance 0. ann was refused 1 memory 1,000 times, with all 8 free. If ann retries until it succeeds, both are stuck until bo gives up. The ticket doesn't mention waiters.
- **A second lender can wait for what was lent.** bo and cy each wait for 1 of 2 gpu and 4 of 10 memory, lending with allowance 0, and di borrows 6 memory. When the gpus come back, cy has to wait for di or bo.

### Claims that say less than README.md did
Every claim was still proved with these three slips in place: `collect` reports a shrink's refusal as `:timed_out`, a refused `take_more` gives the list back out of the grant, and every task is taken to be canceled. The code has none of them, and the tests fail with them in. README.md now lists all three as only tested.

### Tried, with nothing found
- 320,000 jobs on 4 real cores, with lending, extras, timeouts, deadlines, panics, changes of capacity, and an empty and a non-ASCII resource name. Nothing was overfilled or left held, no wake was lost, and nobody timed out early.
- Stopping work 300 times at a CPU or memory limit while it asked for, or took more of, thousands of resources. Nothing stayed held or saved.
- The largest and smallest amounts in an extra, before and after a shrink to 0, and timeouts from -5 s to the largest Duration.
- Taking more under another pool, grants left over from a `tasks.map` that failed, and loops of `collect(0s)` or of `take_more` in a canceled task.

## Second review after taking more, 2027-01-07
I looked where the review above didn't: shrinks of a long line, wide grants, grants that change owners, and other ways to use cores. I called the package from built programs, and changed no code, so that review's two bugs are still open. I found no wrong answer and nothing lost. Both bugs below are single calls that lock the pool for seconds, and take about four times as long when the input doubles.

### Bugs
1. **A shrink that refuses part of a line locks the pool for a time in the square of its length.**
   - Input: make a pool with 1 gpu and 64 GiB of memory, counted in bytes, and have one request hold it all. 25,000 ask for 1 gpu and 1 GiB. Then 25,000 more ask for memory alone, each for a different amount (1 GiB plus its position). All have allowance 0, and none lends. Call `Permits.set_capacity("gpu", 0)`.
   - Right answer: the first 25,000 are refused within about 30 ms. README.md says that a change of capacity takes time "in proportion to the whole pool", and gives 1 ms with 50,000 waiting, "or 30 ms if it refuses them all". The same call takes 13 ms if the first 25,000 have allowance 5.
   - What it did: it refused the right waiters, but took 12.6 s. It took 0.1 s for 5,000 waiters, and 0.5 s for 10,000.
   - One resource is enough if the waiters lend. With all 64 GiB held, 50,000 ask for random amounts up to 64 GiB with allowance 0, and memory shrinks to 32 GiB. That took 13.7 s if they lend, and 28 ms if they don't.
2. **A grant of many resources that passes many lenders locks the pool for a time in the product of the two.** Unlike bug 2 above, no waiter wants more than two resources, and the large request never waits.
   - Input: make a pool with 1 gpu, which is held, and "file 0" to "file 49999", with 2 of each. 50,000 lenders with allowance 5 each ask for the gpu and 1 of a different file. Then call `acquire` with `0s` for 1 of every file.
   - Right answer: it's granted within tens of milliseconds. README.md says that a grant takes time "in proportion to the earlier waiters that want any of its resources, even lenders", and gives 2 ms for passing 50,000 lenders.
   - What it did: that one call took 10.7 s, and 0.4 s with 10,000 files and lenders. With 1 of each file it took 5 s, against 11 ms if the waiters don't lend.

### For the owner to decide
README.md names the limit behind each of these, but not what it does to a caller.
- **A crowd that follows README.md's ticket example overruns its timeouts by minutes.** 50,000 tasks wait for one held bundle with allowance 0. Each calls `wait(1s)`, then `blockers()` once, then `collect(9s)`. The last ended after 112 s, and not 10 s.
- **Timeouts come late if the waiters want different amounts.** 50,000 tasks each wait 1 s for a different amount of held memory, with allowance 0. The last was told after 24 s, against 1.1 s if the amounts are equal. README.md's table gives only the 1.1 s.
- **Just two bundles can make a line slow, so rounding amounts doesn't always help.** 25,000 requests for a gpu and 10 memory alternate with 25,000 for a cpu and 10 memory. There are 8 cpu and 1,000 memory, and the gpu is held until the cpu jobs are done. Serving them took 14 s if they lend with allowance 0, and 5 s if they have a large allowance and don't lend. The table gives 0.3 s for 100 different bundles.

### Tried, with nothing found
- Adding the package to a new project as README.md says, and running and releasing its four examples there.
- Grants that isolated work put in a shared value before it panicked, or took out of one and added to before it panicked. Each went back once, when its last owner ended.
- A failure and a panic inside a second pool's block, while the work held a grant of the first.
- Stopping work 90 times at a CPU or memory limit while it called `blockers()` or `available` over and over. The pool stayed unlocked, and no ticket was left in line.
- Waiting inside `cores.map`. No wake was lost.
- Crowds of 50,000 inside one isolated call, in one each, and on 4 cores, which were served, dropped, timed out, or ended by a deadline or a panic. None added more than about half a second.
- Asking and taking more after computing past a deadline, and asking inside `uncanceled` and `as_cleanup`.
- Loops of `acquire` with timeouts from -1 s to 1 ms, while the holder slept or waited for `cores.compute`.
