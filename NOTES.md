# Notes

## Rules that must always hold
1. I'm never granted a resource, even when I take more, if that would put more of it in use than its capacity.
2. I get my whole bundle at once, and hold none of it while I wait.
3. Later requests that compete with mine go ahead of it no more often than my allowance. A holder that takes more is making such a request, even if its grant is older than my place in line.
4. Nobody takes my grant away, even by shrinking the capacity.
5. I don't wait if my bundle fits and it competes with no earlier waiter whose allowance has run out.
6. Nothing is lost or returned twice, even if I time out, am canceled or panic, and any extra that I took goes back with the rest of my grant. The one exception is a ticket or a grant that's used or dropped under another pool, which panics and doesn't return it.
7. If I'm waiting, I can learn who is blocking me, and it's always somebody.
8. If I lend and my allowance has run out, no later request is granted a resource that I want unless it leaves my whole amount of it free.
9. If I lend, a request that leaves enough for me neither waits for me nor uses my allowance.
10. If I take more, I get all of the extra or none of it, and a call that fails changes nothing.
11. If my request is refused as I make it, for whatever reason, other tasks get to run before I'm told. That goes for acquiring, asking for a ticket and taking more.
12. A line can reach 50,000, and these hold of it whichever of its members lend:
    - A crowd that waits for one bundle costs each of its members about the same, however large it is. That goes for being served, timing out and leaving, in any order and with any allowances.
    - A line for one resource alone gets its timeouts on time, whatever amounts its members want. They may come late while thousands of grants pass the line, or during the other slow calls that README.md lists.
13. A line that has nothing to do with my request doesn't slow me down. That's one that competes neither with my request nor with any waiter that it affects. Freeing a resource, or no longer saving it, affects those who want it, whether or not they lend. Only a change of capacity and a list of blockers may look through the whole pool. A grant may look through the waiters that it goes ahead of, even lenders that it doesn't compete with.
14. Refusing waiters in a shrink never costs the square of the line's length. Nor does a bundle cost the square of its number of resources, whether it's waiting, being granted or listing its blockers.

## Other rules
These are the ones that neither SPEC.md nor README.md gives.
- An amount of 0 is left out of a bundle or a list of extras. An empty bundle is granted at once, and taking an empty list changes nothing.
- A grant that takes more keeps its place among blockers. It may take more even after giving everything back.
- A waiter that lacks room for a resource competes for it with every earlier lender that wants it, since it couldn't leave them any.
- A task that's already canceled or past its deadline can't join the line or take more, even for a list that's free or empty.
- A negative timeout counts as 0s.
- If a grant is made just as the timeout ends, the caller gets either the grant or `:timed_out`. In the second case the bundle goes straight back.
