# permits
A waiting list for bundles of counted resources, such as three connections and two units of memory. A bundle is granted all at once. Later requests that fit may go ahead of one that's waiting, until its *allowance* runs out. From then on, the resources that it wants are saved for it, unless it *lends* what it doesn't need.

## Using it
Run `stet add PATH/TO/THIS/FOLDER you/permits` in your project, and write `may use tasks`, indented, below its line in package.stet.

```stet
import you/permits { Permits, Pool, Request }

fn main() {
  // All the tasks and cores in this block share the pool.
  with Permits = Pool([("connections", 4), ("memory", 8)]) {
    // While this waits, at most 5 later requests for connections or memory are granted.
    request = Request { name: "report", bundle: [("connections", 3), ("memory", 2)], allowance: 5 }
    grant = permits.acquire(request, 10s)

    grant.give_back([("connections", 3)])
    Console.print("still holding {grant.held("memory")} memory")
    grant.release()
  }
}
```

To see who is in the way while you wait, take a ticket:

```stet
ticket = permits.ask(request)
if not ticket.wait(1s) {
  for blocker in ticket.blockers() { Console.print("{blocker}") }  // backup holds 2 connections
}

grant = ticket.collect(9s)
```

demo/main.stet is a whole program, which `stet run demo/main.stet` runs.

| Call | What it does |
|-|-|
| `permits.acquire(request, timeout)` | Waits for the bundle, and returns a Grant. With `0s`, it only takes what it can have now, and never stands in line |
| `permits.ask(request)` | Joins the line without waiting, and returns a Ticket |
| `ticket.wait(time)` | Says whether the bundle was granted in that time, and keeps the place in line |
| `ticket.collect(timeout)` | Returns the Grant, or leaves the line and fails |
| `ticket.blockers()` | Lists the requests that hold what this one lacks (`:holds`), and the earlier ones that it may not pass (`:goes_first`), with their names, ids and amounts |
| `ticket.allowance_left()` | How many more competing requests may go ahead of this one, or none once it's granted or refused |
| `ticket.id()`, `grant.id()` | The id by which a blocker refers to the request |
| `grant.take_more(extra)` | Adds all of the list to the grant if the pool can grant it right now, and otherwise fails. It never waits |
| `grant.give_back(part)`, `grant.release()` | Return part of the bundle, or all that's left |
| `grant.held(resource)` | How much the grant still holds |
| `Permits.set_capacity(resource, n)` | Grows or shrinks a resource. Grants are kept, and waiters that want more than `n` fail with `:too_large` |
| `Permits.add_resource(resource, n)` | Adds a resource to the pool |
| `Permits.usage(resource)` | Returns its `capacity` and how much is `held`, which is more for a while after a shrink |
| `Permits.available(resource)` | The most that a new request for that resource alone would be granted right now, which may be 0, or none if there's no such resource |

Calls fail with a `permits.Problem`: `:timed_out`, `:canceled`, or one of `:too_large`, `:unknown_resource`, `:duplicate_resource`, `:negative_amount` and `:not_held`, which name the resource.

- **Dropping a grant or a ticket releases it,** and so does a panic in the work that owns it. So keep it in a variable, since `_ = permits.acquire(…)` gives it straight back.
- **A request that's refused as you make it lets other tasks run before you're told,** whatever the reason. So a loop of retries can't keep another task from growing the pool or giving something back.
- **Two requests compete if they want any of the same resource,** unless the earlier one lends. Only a competitor can block a request, though it may be waiting for something else itself. An allowance of 0 means that no later competitor goes first.
- **Ask for all that you need in one bundle.** If you ask again while you hold a grant, you may be put behind a request that's waiting for that grant, until one of you times out.

## Taking more
A job that finds it needs more can add to the grant that it has:

```stet
grant = permits.acquire(Request { name: "report", bundle: [("memory", 2)], allowance: 5 }, 10s)
grant.take_more([("connections", 1), ("memory", 2)]) catch :timed_out {
  Console.print("making do with {grant.held("memory")} memory")
}

grant.release()  // This returns the extra too.
```

- **You get all of the list or none of it.** It's read as a bundle is, and may name resources that the grant never had. It's still one grant, with the same name and id.
- **The extra is judged as a new request with `0s`,** however old the grant is. It uses one of the allowance of each waiter that it competes with, and fails with `:timed_out` if one of them has none left, or if it isn't all free. So what you give back may be saved for a waiter by the time that you want it again.
- **It fails with `:too_large` if this grant alone would hold more of a listed resource than its capacity.** That, `:negative_amount` and `:unknown_resource` come before the pool's `:timed_out`.
- **Don't retry an extra until it succeeds.** It may be saved for a waiter that's itself waiting for what you hold, and then you're both stuck until that waiter gives up. Give up after a while, or release your grant and ask for everything at once.
- **A task that's canceled or past its deadline can't take more,** and fails as it would when asking. Any refused call lets other tasks run before it fails.

## Lending
Once a waiter's allowance has run out, all of each resource that it names stands idle, however little it wants. With `lends: true`, only the amounts that it wants are saved:

```stet
with Permits = Pool([("gpu", 1), ("memory", 1000)]) {
  ann = permits.acquire(Request { name: "ann", bundle: [("gpu", 1)], allowance: 0 }, 0s)
  job = Request { name: "bo", bundle: [("gpu", 1), ("memory", 100)], allowance: 0, lends: true }
  bo = permits.ask(job)

  // While bo waits for the gpu, others can have 900 memory. If it didn't lend, they'd have none.
  Console.print("{Permits.available("memory") else 0} memory is available")
  cy = permits.acquire(Request { name: "cy", bundle: [("memory", 900)], allowance: 0 }, 0s)

  ann.release()
  bo.collect(0s).release()  // Its 100 were left free, so it didn't have to wait for cy.
  cy.release()
}
```

- **A later request competes with a lender only if it would leave too little.** That's when both want a resource, and the grant would leave less of it free than the lender wants. Then it uses one of the lender's allowance, or waits if none is left. Otherwise it does neither.
- **That's judged once for each grant,** by what's free just before it. What's free is the capacity less what's held, and never below 0.
- **Each lender is judged alone.** The amounts of several aren't added up, so what was left for two lenders may serve only the older one. The second may then have to wait for what was lent: if each wants 4 of 10 memory, a borrower can take 6.
- **What was lent is an ordinary grant, and is never taken back.** If an older waiter or a shrink takes what was left for a lender, it may have to wait for those that it lent to.
- **A lender is a blocker only while the two compete,** and is listed with just the resources that they compete for.

## Long lines
- **A crowd that waits for one bundle costs each member about the same, however large it is.** That goes for being served, timing out and leaving, in any order, with any allowances, and whichever of them lend.
- **A line doesn't slow a call that it has nothing to do with.** That's one that competes neither with the request nor with any waiter that it affects.
- **A line for one resource alone gets its timeouts on time,** whatever amounts its members want, and whether or not they lend. Only the slow calls below can make them late.
- **Refusing waiters in a shrink never costs the square of the line's length, and a bundle never costs the square of its number of resources.**

| On our machine | Time |
|-|-|
| Acquiring and releasing, with no line | 0.2 µs |
| Handing a resource to one waiter, with or without 20,000 waiting for another | 1 µs |
| Acquiring and releasing what one waiter lends | 0.3 µs |
| Serving a line of 50,000 for one bundle, or all of them leaving, whether or not they lend | 0.1 s |
| 50,000 tasks that each hold 1 of 8 cpu for 1 ms | 7 s, nearly all of it their own |
| Telling the last of 50,000 tasks that its timeout of 1 s is up, for equal or different amounts | 1.1 s from the start |
| Serving a line of 50,000 for different amounts of one resource, with allowances of 0 or 5 | 0.2 s |
| One grant or extra that passes 50,000 waiters | 1 ms, or 2 ms if they lend |
| A change of capacity, with 50,000 waiting | 1 ms, or up to 40 ms if it refuses half or all of them |
| Listing 50,000 blockers | 5 ms |
| Handing 50,000 resources to one waiter | 30 ms from one holder, and 70 ms in all from a holder of each |
| A grant of 50,000 resources that passes a lender for each | 20 ms |

### What can still be slow
Other callers wait while a call runs, so any of these can make their timeouts late.
- **Serving a line for different bundles may take time in the square of its length,** even with just two bundles, and more so if they lend. There are two causes:
  - A grant takes time in proportion to the earlier waiters that want any of its resources, even lenders whose allowances it doesn't use. Large allowances and lending both let many grants go ahead of many waiters.
  - A call that frees a resource, or stops saving it, may look at one waiter for each different bundle that was waiting for it and is still blocked. Rounding amounts to a few sizes limits that, but doesn't remove the first cause.
- **So may serving a crowd whose members all take more,** since every waiter counts as earlier than an extra. Ask for everything at once if you can.
- **Each list of blockers takes time in proportion to the whole pool,** so a crowd whose members all ask for one can overrun its timeouts. Have only a few of them ask. A change of capacity looks through the whole pool too.

| With 50,000 requests | If none lends | If all lend |
|-|-|-|
| Two bundles that share memory, where each of one kind goes ahead of the other's | 5 s, with large allowances | 17 s, even with allowance 0 |
| Different amounts of one resource, with large allowances | 6 s | 13 s |
| The same, rounded to 100 sizes | 3 s | 12 s |
| Different amounts of two resources, with allowance 5 | 0.3 s | 30 s |
| The same, rounded to 100 bundles | 0.2 s | 0.3 s |
| Waits of 1 s with large allowances, where half fit and pass the rest | The last ends after 4 s | After 9 s |
| A crowd with large allowances whose members each take more once | 16 s | 28 s |
| A crowd whose members wait 10 s, and list their blockers once | The last ends after 110 s | Not measured |

## What's proved
These are proved of the pool, for any sequence of calls. A bundle here is the list that its caller wrote, with repeats added up. A request competes with a lender only if it would leave too little, as above.

Capacity and grants:
- Nothing is granted, even as an extra, that would put more of a resource in use than its capacity.
- What counts as held is exactly the sum of the grants, and capacities are just what callers set them to.
- A grant changes only when its own holder takes more, gives some back or releases it. A change of capacity never alters one.
- Taking more succeeds exactly when an `acquire` of the extra with 0s would, unless the grant would then hold more of a listed resource than its capacity. So it takes nothing that's saved for a waiter. It adds exactly that list to the same grant, under the same name.
- Giving back takes exactly that much from the grant, and giving back more than it holds is refused.

Asking:
- The pool accepts any request that can wait, unless it has a negative amount, or wants an unknown resource or more than a capacity. It keeps the request as you wrote it, under an id that it has never used before.
- An `acquire` with 0s never stands in line. It's granted if its bundle is free and it competes with no waiter whose allowance has run out, and is otherwise refused.
- What's available of a resource is exactly the most that a new request for it alone would be granted. Only an unknown resource has no answer.
- When the pool refuses a call, it changes nothing. A request that has ended never comes back.

Waiting:
- A request waits only if some of its bundle isn't free, or it competes with an earlier waiter whose allowance has run out. The first in line is always waiting for something that's held.
- A waiter holds nothing. It stays in line until it gets its whole bundle, leaves, or is refused by a shrink below what it wants. That refusal stands until the ticket is dropped.
- Of the waiters that could be granted, the oldest goes first.
- Later, competing requests never pass a waiter more often than its allowance. An extra counts as later than every waiter.
- What's left of a waiter's allowance is exactly what those requests haven't used. There's no answer once it has stopped waiting.
- Once a lender's allowance has run out, a later request gets a resource that the lender wants only if the lender's whole amount stays free. A request that leaves enough for a lender neither waits for it nor uses its allowance.
- A waiter always has a blocker. Its blockers are exactly the holders of what it lacks and the earlier waiters that it may not pass, each once and oldest first, with their true names and amounts.
- A waiter is granted or refused at most once, and the call that does so sends it a wake.

These are proved of the calls that you make:
- `ask`, `acquire`, `take_more` and `give_back` hand the pool the request or the list that you wrote. `wait`, `held`, `blockers` and `allowance_left` return what the pool answered.
- `acquire` and `collect` return a Grant only once the pool has said that it's granted.
- `acquire`, `collect` and `wait` fail only if the pool refused the request, a wait ended without the grant, or the task was found to be canceled or late.
- `take_more` asks the pool once, unless the task was found to be canceled or late, and succeeds exactly when the pool added the extra.
- When `acquire`, `ask` or `take_more` is refused as you make it, it reaches the step that gives way to other tasks before it fails. That they then run is only tested.
- A ticket or a grant is used or dropped in a pool only after that pool has said that it issued it.

No amount, however large, can make a sum in the package overflow, and no lookup can panic apart from the run-time check below. The pool would only run out of ids after 2^63 requests.

## What's only tested
The proofs are about one call at a time. They say nothing about time, or that a wait ever ends.
- That a wake reaches the tasks that are waiting, and that timeouts and cancels end a wait when they should, and no sooner.
- That a task is found to be canceled or late when it is, and only then.
- That `release`, a drop, a timeout, a panic or a memory limit gives up the request. What the pool then does is proved.
- That your call makes no other change to the pool than the one that you asked for. For example, the pool's refusal of an extra is proved to change nothing, but it's only tested that `take_more` then leaves your grant alone.
- Which Problem a call fails with, even after a shrink.
- That a loop of refused requests or extras lets other tasks run.
- That a blocker's amounts name each resource once, in the waiter's order.
- That large crowds, timeouts, shrinks and wide bundles stay quick, and that a line doesn't slow calls that it has nothing to do with. The scripts in test/ time them, with and without lenders.
- That the search tree, which is walked by recursion, is never more than 64 levels deep.
- That a pool tells its own tickets and grants from another's.

Both the line and the public calls are compared with a slow model, where nobody, some or all lend and holders take more, and simulations race callers on several cores.

## What's checked at run time
Using or dropping a ticket or a grant under another pool than its own panics. Taking more also checks that the pool still has the grant, which only a bug in this package could make false.
