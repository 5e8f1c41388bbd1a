# Notes

## Rules that must always hold
A *group* is the hosts of one service, or all of the hosts that are in no service. Each rule about sites, capacity or demand holds for each group by itself.

1. A visitor is never sent to a site that has failed, or where the host's service doesn't run or has failed. A site (`kansas`), or a service at a site (`kansas/tax`), has failed if the health report has no entry for it, or any that isn't "up".
2. A visitor gets the group's emergency address when no site is open for that group, and only then.
3. No answer is still alive when planned maintenance begins for its whole site, or for its host's service there.
4. The same network gets the same site for all of a group's hosts while the inputs are unchanged, whichever way its subnet is written, and even after a restart or from a second server. The time is an input only through which sites are out for maintenance.
5. No demand is left out. No site is given more than its capacity while the open sites together have enough. In an overload, every open site is given at least its capacity, and is less than one unit from its proportion.
6. A region is sent to a farther site only when every closer one is full or closed.
7. No datagram, and no update of a file, however broken or large, stops the server from answering promptly.
8. An explanation has a stale line for just those files whose old contents are standing in for them.
9. Whatever health, figures and windows are in force for one service, they never change an outside host's address or lifetime.
10. The scope of an answer for a subnet never reaches outside that subnet's first /24 or /48, or from IPv6 addresses to IPv4 ones that are written as IPv6.
11. No reply to an address query (A, AAAA or ANY) for a host has a lifetime below the zone's minimum, or above the usual one, even if it has no address.
12. What a health report has inside its quoted text, or as a bare word for a value, never gets it dropped.

## Other rules
These are the ones that neither SPEC.md nor README.md gives.

**Files**
- The name servers have to be outside the zone, which has no fixed addresses.
- Names of sites and regions have 1 to 63 bytes. If there are services, no site's name has a slash.
- A listed block can't be smaller than a /24 or a /48.
- A service's name is 1 to 63 ASCII letters, digits and hyphens, and its case counts. No two are the same.
- A service's hosts and its sites have to be known, not empty and not repeated, and no host is in two services. Hosts ignore case and a final dot.
- A service's emergency address may be the common one or another service's, but not that of a site, even one where the service doesn't run.
- capacity.json needs the figures outside `services` even if every host is in a service.
- In a health report's quoted text, a backslash that begins none of JSON's escapes stands for itself, so `"u\p"` isn't "up".

**Answers**
- A query's subnet that's larger than a /24 or a /48 is treated as its first one, and a subnet of length 0 is ignored.
- An IPv4 subnet that's written as IPv6 is repeated as it was sent. `::ffff:0:0/96` is ignored as `0.0.0.0/0` is, though its scope is 120.
- Distances are whole kilometers. A tie goes to the region, and then the site, that's listed first. The order of a service's own list doesn't count.
- A change in which sites are open divides the demand afresh, so it may also move networks whose own site is still open.
- A site stays out between two of its windows that are less than the minimum lifetime plus 5 seconds apart.
- The emergency address has the usual lifetime.
- Other zones, other classes and zone transfers are refused.

**Explanations**
- Stale lines are in the order health.json, capacity.json, maintenance.json. Each gives the time when its file was first found unusable after it was last good, and comes and goes within a second.
- An explanation that doesn't fit in the reply loses its last lines. It never loses its first line, a stale one or the `service tax` that follows those for a service's host. If those don't fit, which takes very long names and a small reply, the reply is marked as truncated and has no text.
- A closer site is passed for the first of these reasons that applies: it doesn't run the service, has failed, has failed for the service, is out for maintenance, has no capacity, or is full.

**The log and signals**
- The log has a line when a file's new contents come into force, and one when it breaks in a new way.
- In the log, a site's name is quoted unless it's only ASCII letters, digits and `-_.:/`.
- SIGHUP has the three changing files read at once.
