# Notes

## Open questions
- **What does "grants never exceed current capacity" mean just after a shrink?** It can't hold of the grants that were already made, since those are never revoked. We take it to be about new grants: more than the capacity may be held for a while, and none of that resource is granted until enough has come back.
- **Which requests compete?** We take it to be any two that name the same resource, even one that's plentiful. So once an allowance has run out, later requests wait even for units that the passed request doesn't need. Letting them have the surplus would use the resources better, but they would be passing it.
- **What becomes of a request that's larger than the capacity?** We refuse it: at once if it's new, or at the shrink if it was waiting. If it stayed, resources would be saved for a bundle that can't be granted. The cost is that shrinking to 0 turns waiters away, and so can't serve as a pause.
- **How long can a line get?** We take it to be a few thousand at most. All resources share one line, and serving it takes time in the square of its length. A line for each resource would be faster, but needs a new core and new proofs. REVIEWS.md has timings.
- **May a holder ask for more?** We let it, but it can be put behind a request that's waiting for its first grant. With no timeouts, both wait forever. Letting it pass would exceed that request's allowance, and to refuse it, the pool would have to know who is asking.
- **Should a grant work under another pool's `with Permits`?** We panic, so code that has a pool of its own can't use or drop its caller's grants there. The alternative is for each grant to carry its pool.

## Rules that must always hold
1. I'm never granted a resource if that would put more of it in use than its capacity.
2. I get my whole bundle at once, and hold none of it while I wait.
3. Later requests that compete with mine go ahead of it no more often than my allowance.
4. Nobody takes my grant away, even by shrinking the capacity.
5. I don't wait if my bundle fits and none of it is being saved for an earlier request.
6. Nothing is lost or returned twice, even if I time out, am canceled or panic.
7. If I'm waiting, I can learn who is blocking me, and it's always somebody.

## Other rules
- In a bundle, a resource that's named twice has its amounts added up, and an amount of 0 is left out. An empty bundle is granted at once.
- A call that's refused changes nothing.
- Blockers are listed oldest first. They're all the holders of each resource that the waiter lacks, and all the earlier, competing waiters whose allowances have run out.
- A ticket that a shrink has refused stays refused, even if the capacity grows again.
- A task that's already canceled or past its deadline can't join the line, even for a bundle that's free.
- A negative timeout counts as 0s.
- An `acquire` with 0s that's turned away holds nobody up. It lets other tasks run before it fails, so a loop of them doesn't starve the holders.
- If a grant is made just as the timeout ends, the caller gets either the grant or `:timed_out`. In the second case the bundle goes straight back.
- Using or dropping a ticket or a grant under another `with Permits` than its own panics.
