# Notes

## Open questions
- Should rule 17 hold while thousands of small requests pass that line? Each grant looks through the waiters that it passes, as rule 9 allows. So if 25,000 with large allowances wait 1 s while 25,000 others pass them, the last is told after 4 s, or 9 s if they lend. For now that counts as serving different bundles, which may be slow.

## Rules that must always hold
1. I'm never granted a resource if that would put more of it in use than its capacity.
2. I get my whole bundle at once, and hold none of it while I wait.
3. Later requests that compete with mine go ahead of it no more often than my allowance. A holder that takes more is making such a request, even if its grant is older than my place in line.
4. Nobody takes my grant away, even by shrinking the capacity.
5. I don't wait if my bundle fits and it competes with no earlier waiter whose allowance has run out.
6. Nothing is lost or returned twice, even if I time out, am canceled or panic. The one exception is a ticket or a grant that's used or dropped under another pool, which panics and doesn't return it.
7. If I'm waiting, I can learn who is blocking me, and it's always somebody.
8. A crowd that waits for one bundle costs each of its members about the same, however large it is. That goes for being served, timing out and leaving, in any order, with any allowances, and whichever of them lend. A line can reach 50,000.
9. A line that has nothing to do with my request doesn't slow me down. That's one that competes neither with my request nor with any waiter that it affects. Freeing a resource, or no longer saving it, affects those who want it, whether or not they lend. Only a change of capacity and a list of blockers may look through the whole pool. A grant may look through the waiters that it goes ahead of, even lenders that it doesn't compete with.
10. If I lend and my allowance has run out, no later request is granted a resource that I want unless it leaves my whole amount of it free.
11. If I lend, a request that leaves enough for me neither waits for me nor uses my allowance.
12. If nobody lends, the rules for lenders change no answer.
13. If I take more, I get all of the extra or none of it, and a call that fails changes nothing.
14. Taking more never puts more of a resource in use than its capacity.
15. Whatever I took goes back exactly once, with the rest of my grant.
16. If my request is refused as I make it, for whatever reason, other tasks get to run before I'm told. That goes for acquiring, asking for a ticket and taking more.
17. A line of 50,000 for one resource alone gets its timeouts on time, whatever amounts they want, and whether or not they lend.
18. Refusing waiters in a shrink never costs the square of the line's length.
19. A bundle never costs the square of its number of resources, whether it's waiting, being granted or listing its blockers.

## Other rules
- Grants that were made before a shrink may come to more than the new capacity. None of that resource is granted until enough has come back.
- A request that's larger than the capacity is refused: at once if it's new, or by the shrink if it was waiting. It stays refused, even if the capacity grows again.
- A waiter that doesn't lend competes with every later request that names one of its resources, however plentiful it is. A request doesn't lend unless it says so.
- A waiter that lends competes with a later request for a resource only if both want it, and granting the later one would leave less of it free than the lender wants. What's free is the capacity less what's held, and never below 0.
- Competing is judged once for each grant, by what's free just before it, and for each lender alone. What was lent is an ordinary grant.
- A holder that asks again is a new request, with no special place in line.
- Taking more is judged as a new request for just the extra, with a timeout of 0s. So it uses one of the allowance of each waiter that the extra competes with, and fails with `:timed_out` if one of them has none left. What the grant already holds competes with nobody.
- Taking more fails with `:too_large` if the grant alone would then hold more of a listed resource than its capacity. That comes before `:timed_out`, as a negative amount and an unknown resource do. A resource that isn't listed doesn't matter, even if it has shrunk below what the grant holds.
- A grant that takes more keeps its name, its id and its place among blockers. It may take resources that it never had, even after giving everything back.
- When several waiters could be granted, the oldest goes first.
- In a bundle or a list of extras, a resource that's named twice has its amounts added up, and an amount of 0 is left out. An empty bundle is granted at once, and taking an empty list changes nothing.
- A call that's refused changes nothing.
- Blockers are listed oldest first. They're all the holders of each resource that the waiter lacks, and all the earlier waiters whose allowances have run out and that compete with it right now, with just the resources that they compete for.
- A waiter that lacks room for a resource competes for it with every earlier lender that wants it, since it couldn't leave them any.
- A ticket tells how much of its allowance is left, and answers nothing once it's granted or refused.
- What's available of a resource is the most that a new request for it alone would be granted right now, or 0. An unknown resource has no answer.
- A task that's already canceled or past its deadline can't join the line or take more, even for a list that's free or empty.
- A negative timeout counts as 0s.
- An `acquire` with 0s that's turned away holds nobody up.
- If a grant is made just as the timeout ends, the caller gets either the grant or `:timed_out`. In the second case the bundle goes straight back.
- Using or dropping a ticket or a grant under another `with Permits` than its own panics, and doesn't return it.
