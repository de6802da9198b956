# Reviews

## Independent review, 2027-01-06
I read the spec against the code and the claims, tried slips against the prover, and called the package from built programs.

### Bugs
1. **A try that was turned away took other callers with it.** One caller asks with `0s` and allowance 0 for more than is free, while another asks with `0s` for what is free. The second should be granted, and was refused 199,980 times in 200,000. This is fixed, and it's proved that a try never stands in line.
2. **A long line for one resource slowed the calls for all others.** With 20,000 waiting for gpu, a release that granted 20,000 waiters for cpu locked the pool for 4 s. Now a grant that passes nobody, or a release that nobody is waiting for, doesn't go through the line. What's still slow is below.

### Claims that said too little
`wait`, `collect` and `acquire` could fail for no reason, and `give_back` could change the holder's name, with every claim still proved. The code did neither, and claims now rule them out. How long a wait lasts, and which Problem it fails with, are still only tested.

### For the owner to decide
These have since been settled. README.md has today's timings for long lines, and NOTES.md has the rest as rules.
- **Long lines are still slow.** With 20,000 waiting:

  | Work | Time |
  |-|-|
  | Serving them all | 8 s |
  | All of them timing out | 9 s with allowance 0, and 0.7 s with allowance 5 |
  | 20,000 handovers of another resource, each from a holder to one waiter | 18 s |
  | One release that lets 20,000 more pass a waiter whose allowance is a million | 4 s, with the pool locked |

- **A holder that asks again can block itself.** Hold 1 of 3 cpu, let another caller wait for 3 cpu and 1 ram with allowance 0, and then ask for 1 ram. Each waits for the other until one times out.
- **All of a resource is saved, however little the waiter wants.** In that case all 100 ram were free, and the waiter wanted 1.
- **A shrink turns away waiters that want more than the new capacity,** even if it grows again at once.
- **A grant panics if it's released inside another pool's block,** or dropped after its own block has ended.

### Tried, with nothing found
- Stopping callers partway through their calls, 571 times at a memory limit and 400 times at a CPU limit. Nothing stayed held or saved.
- Polling with `wait(0s)` or `acquire(…, 0s)` on the holder's core, and waiting on a granted ticket after a deadline.
- Zero amounts, unknown resources, and a give back whose total overflows.
