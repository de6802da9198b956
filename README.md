# permits
This Stet package lets tasks share limited resources, such as database connections and memory. A task asks for a *bundle*, such as three connections and two units of memory, and waits until it can have all of it at once.

Smaller requests that fit may go ahead of one that's waiting, but only as many times as its *allowance* says. After that, what it wants is saved for it, so small requests can't starve a large one.

## Using it
Run `stet add PATH/TO/THIS/FOLDER you/permits` in your project, and write `may use tasks`, indented, below its line in package.stet. Then make a pool, acquire a bundle, and give it back when you're done:

```stet
import you/permits { Permits, Pool, Request }

fn main() {
  // All the tasks and cores in this block share the pool.
  with Permits = Pool([("connections", 4), ("memory", 8)]) {
    // While this waits, at most 5 later requests for connections or memory are granted.
    request = Request { name: "report", bundle: [("connections", 3), ("memory", 2)], allowance: 5 }
    grant = permits.acquire(request, 10s)  // This fails with :timed_out after 10 s.

    grant.give_back([("connections", 3)])
    Console.print("still holding {grant.held("memory")} memory")
    grant.release()
  }
}
```

This prints `still holding 2 memory`. To see several tasks compete, run `stet run demo/main.stet` in this folder.

## What's proved, and what's only tested
These are proved of the pool, for any sequence of calls:
- It never grants anything that would put more of a resource in use than its capacity, and what it counts as held is exactly the sum of the grants.
- A waiter holds nothing until it gets its whole bundle. A grant changes only by what its own holder takes or gives back, even if the capacity shrinks.
- Later, competing requests never pass a waiter more often than its allowance.
- A waiter may lend what it doesn't need. Once its allowance has run out, a later request gets a resource that it wants only if its whole amount stays free.
- A request waits only if some of its bundle isn't free, or it competes with an earlier waiter whose allowance has run out. Of those that could be granted, the oldest goes first.
- A request is refused only if its list is bad or too large for the pool, or it would have to wait and may not. A call that the pool refuses changes nothing.
- A waiter always has a blocker. The blockers, the allowance that's left and the amount that's available are exactly as described below.
- No amount, however large, can make a sum overflow.

It's also proved that your calls hand the pool the lists that you wrote, and return a Grant only once the pool has granted it.

The proofs say nothing about time, or that a wait ever ends. These are only tested, by cases, a slow model, simulated races and timing scripts:
- Waiting tasks wake up, and timeouts, deadlines and cancels take effect when they should, and only then.
- A release, a drop, a timeout, a panic or a memory limit gives up the request, and your call changes nothing else in the pool.
- A call fails with the right Problem, and other tasks get to run when a request is refused.
- A blocker's amounts name each resource once, in the waiter's order.
- Long lines and wide bundles stay quick, and the recursion in the search tree stays shallow.
- A pool tells its own tickets and grants from another's.

Two things are checked at run time, and panic if they're false. A ticket or a grant has to be used under its own pool, and a grant that takes more has to be in the pool still, which only a bug in this package could prevent.

## The calls
| Call | What it does |
|-|-|
| `permits.acquire(request, timeout)` | Waits for the bundle, and returns a Grant. With `0s`, it only takes what it can have now, and never stands in line |
| `permits.ask(request)` | Joins the line without waiting, and returns a Ticket |
| `ticket.wait(time)` | Says whether the bundle was granted in that time, and keeps the place in line |
| `ticket.collect(timeout)` | Returns the Grant, or leaves the line and fails |
| `ticket.blockers()` | Lists all who hold what this request lacks (`:holds`), and the earlier waiters that it may not pass (`:goes_first`), oldest first. Each has its name, its id and its amounts of just the resources by which it blocks |
| `ticket.allowance_left()` | How many more competing requests may go ahead of this one, or none once it's granted or refused |
| `ticket.id()`, `grant.id()` | The id by which a blocker refers to the request |
| `grant.take_more(extra)` | Adds all of the list to the grant if the pool can grant it right now, and otherwise fails and adds none. It never waits, and the grant keeps its name and id |
| `grant.give_back(part)`, `grant.release()` | Return part of the bundle, or all that's left. Giving back more than the grant holds fails |
| `grant.held(resource)` | How much the grant still holds |
| `Permits.set_capacity(resource, n)` | Grows or shrinks a resource. Grants are kept, and waiters that want more than `n` fail with `:too_large`, even if it grows again |
| `Permits.add_resource(resource, n)` | Adds a resource to the pool |
| `Permits.usage(resource)` | Returns its `capacity` and how much is `held`, which is more for a while after a shrink |
| `Permits.available(resource)` | The most that a new request for that resource alone would be granted right now, which may be 0, or none if there's no such resource |

Calls fail with a `permits.Problem`. That's `:timed_out`, `:canceled`, or one of `:too_large`, `:unknown_resource`, `:duplicate_resource`, `:negative_amount` and `:not_held`, which name the resource. A request for more than a resource's capacity fails at once with `:too_large`. If a list names a resource twice, the amounts are added up.

To see who is in the way while you wait, take a ticket in place of calling `acquire`:

```stet
ticket = permits.ask(request)
if not ticket.wait(1s) {
  for blocker in ticket.blockers() { Console.print("{blocker}") }  // backup holds 2 connections
}

grant = ticket.collect(9s)
```

## Who goes first
**Two requests compete if they want any of the same resource,** however plentiful it is. Each grant uses one of the allowance of every earlier waiter that it competes with, and has to wait if one of them has none left. So an allowance of 0 means that no later competitor goes first, and all of each resource that the waiter names stands idle until it's granted.

**A request with `lends: true` has only the amounts that it wants saved for it.** If it waits for a gpu and 100 of 1,000 memory, others can still have 900 memory. A later request competes with a lender only if both want a resource, and the grant would leave less of it free than the lender wants. That's judged once for each grant and for each lender alone, by what's free just before the grant. What's free is the capacity less what's held, and never below 0.

**The extra that a holder takes is judged as a new request with `0s`,** however old its grant is. It may name resources that the grant never had, and what the grant already holds competes with nobody. It fails with `:timed_out` if it would have to wait. It fails with `:too_large` if this grant alone would hold more of a listed resource than its capacity, and that, `:negative_amount` and `:unknown_resource` come before the pool's `:timed_out`.

## Warnings
- **Keep a grant or a ticket in a variable.** Dropping it releases it, so `_ = permits.acquire(…)` gives it straight back. A panic in the work that owns it releases it too.
- **Ask for all that you need in one bundle.** If you ask again while you hold a grant, that's a new request. It may be put behind one that's waiting for your grant, until one of you times out.
- **Don't retry an extra until it succeeds.** It may be saved for a waiter that's itself waiting for what you hold, and then you're both stuck until that waiter gives up. Even what you've just given back may be saved by the time that you want it again. Give up after a while, or release your grant and ask for everything at once.
- **A lender may have to wait for what it lent,** since that's an ordinary grant, and is never taken back. An older waiter or a shrink may take what was left for it. The amounts of several lenders aren't added up either: if two each want 4 of 10 memory, a borrower can take 6, and what's left serves only the older one.
- **A task that's canceled or past its deadline can't ask or take more.** It fails with `:canceled` or `:timed_out`.
- **Use and drop a ticket or a grant inside its own `with Permits` block.** Under another pool it panics, and isn't returned.

## Speed
A line can reach 50,000. A crowd that waits for one bundle costs each member about the same however large it is, and a line doesn't slow calls that have nothing to do with it. A line for one resource alone gets its timeouts on time, unless the slow calls below hold them up. NOTES.md has the exact rules.

| On our machine | Time |
|-|-|
| Acquiring and releasing, with no line | 0.2 µs |
| Handing a resource to one waiter, with or without 20,000 waiting for another | 1 µs |
| Acquiring and releasing what one waiter lends | 0.3 µs |
| Serving a line of 50,000 for one bundle, or all of them leaving, whether or not they lend | 0.1 s |
| 50,000 tasks that each hold 1 of 8 cpu for 1 ms | 7 s, nearly all of it their own |
| Telling the last of 50,000 tasks that its timeout of 1 s is up, for equal or different amounts | 1.1 s from the start |
| Serving a line of 50,000 for different amounts of one resource, with allowances of 0 or 5 | 0.2 s |
| One grant or extra that passes 50,000 waiters | 1 ms, or 2 ms if they lend |
| A change of capacity, with 50,000 waiting | 1 ms, or up to 40 ms if it refuses half or all of them |
| Listing 50,000 blockers | 5 ms |
| Handing 50,000 resources to one waiter | 30 ms from one holder, and 70 ms in all from a holder of each |
| A grant of 50,000 resources that passes a lender for each | 20 ms |

### What can still be slow
Other callers wait while a call runs, so any of these can make their timeouts late. For example, timeouts may come late while thousands of grants pass the line.
- **Serving a line for different bundles may take time in the square of its length,** even with just two bundles, and more so if they lend. There are two causes:
  - A grant takes time in proportion to the earlier waiters that want any of its resources, even lenders whose allowances it doesn't use. Large allowances and lending both let many grants go ahead of many waiters.
  - A call that frees a resource, or stops saving it, may look at one waiter for each different bundle that was waiting for it and is still blocked. Rounding amounts to a few sizes limits that, but doesn't remove the first cause.
- **So may serving a crowd whose members all take more,** since every waiter counts as earlier than an extra. Ask for everything at once if you can.
- **Each list of blockers takes time in proportion to the whole pool,** so a crowd whose members all ask for one can overrun its timeouts. Have only a few of them ask. A change of capacity looks through the whole pool too.

| With 50,000 requests | If none lends | If all lend |
|-|-|-|
| Two bundles that share memory, where each of one kind goes ahead of the other's | 5 s, with large allowances | 17 s, even with allowance 0 |
| Different amounts of one resource, with large allowances | 6 s | 13 s |
| The same, rounded to 100 sizes | 3 s | 12 s |
| Different amounts of two resources, with allowance 5 | 0.3 s | 30 s |
| The same, rounded to 100 bundles | 0.2 s | 0.3 s |
| Waits of 1 s with large allowances, where half fit and pass the rest | The last ends after 4 s | After 9 s |
| A crowd with large allowances whose members each take more once | 16 s | 28 s |
| A crowd whose members wait 10 s, and list their blockers once | The last ends after 110 s | Not measured |
