# Notes

## Rules that must always hold
A *group* is the hosts of one service, or all of the hosts that are in no service. Each rule about sites, capacity or demand holds for each group by itself.

1. A visitor is never sent to a site that has failed, or where the host's service doesn't run or has failed. A site (`kansas`), or a service at a site (`kansas/tax`), has failed if the health report has no entry for it, or any that isn't "up".
2. A visitor gets the group's emergency address when no site is open for that group, and only then.
3. No answer is still alive when planned maintenance begins for its whole site, or for its host's service there.
4. The same network gets the same site for all of a group's hosts while the inputs are unchanged, whichever way its subnet is written, and even after a restart or from a second server.
5. No site is given more than its capacity while the open sites together have enough, and no demand is left out.
6. A region is sent to a farther site only when every closer one is full or closed.
7. No datagram, and no broken update of a file, stops the server from answering.
8. An explanation has a stale line for just those files whose old contents are standing in for them.
9. Whatever health, figures and windows are in force for one service, they never change an outside host's address or lifetime.
10. The scope of an answer for a subnet never reaches outside that subnet's first /24 or /48, or from IPv6 addresses to IPv4 ones that are written as IPv6.
11. No reply to an address query (A, AAAA or ANY) for a host has a lifetime below the zone's minimum, or above the usual one, even if it has no address.
12. With no minimum, or one of 0, the minimum changes no reply.
13. What a health report has inside its quoted text, or as a bare word for a value, never gets it dropped.
14. No size of a changing file stops the server from answering promptly.
15. In an overload, every open site is given at least its capacity, and is less than one unit from its proportion.

## Other rules
- A group's hosts are steered alike, and share its capacity. The figures outside `services` count only for hosts in no service, even a capacity of 0, and are needed even if there are no such hosts.
- A service's name is 1 to 63 ASCII letters, digits and hyphens, and its case counts. No two are the same. Its hosts and its sites have to be known, not empty and not repeated, and no host is in two services. Hosts ignore case and a final dot. If there are services, no site's name has a slash.
- A service's emergency address replaces the common one whole, so it may have no IPv6 address. It can't be any site's, even one where the service doesn't run, but it may be the common one or another service's.
- An overload never goes to the emergency site.
- The time is an input. It counts through which sites are out for maintenance. A site is out from 5 seconds before a window until its end, and also whenever an answer of the minimum lifetime would end less than 5 seconds before one. With a minimum of 20, it's still open exactly 25 seconds before, and it stays out between windows that are less than 25 seconds apart. A group's last working site closes early too, and its visitors get the emergency address.
- `min_ttl_seconds` is a whole number from 0 to `ttl_seconds`, and is 0 if it's left out. Anything else, even `null`, stops the server from starting. Above 0, it ends an explanation's `ttl` line. The explanation's own lifetime is still 0.
- A network's A and AAAA answers name one site. Some sites may lack IPv6. Their AAAA answer is empty, and has the A answer's lifetime.
- A listed block can't be smaller than a /24 or a /48. A query's subnet that's larger is treated as its first /24 or /48, and one of length 0 is ignored.
- An IPv4 subnet that's written as IPv6 (`::ffff:10.2.3.0/120`) is steered and explained as the IPv4 one. It's repeated as it was sent, with a scope of 120. So `::ffff:0:0/96` is ignored as `0.0.0.0/0` is, though its scope is 120 too.
- Any other subnet that's steered as `::/48` gets a scope of 128, since that block holds `::ffff:0:0/96`.
- Distances are whole kilometers. A tie goes to the region, and then the site, that's listed first. The order of a service's own list doesn't count.
- A region with no expected demand gets its nearest open site, even if that's full.
- A change in which sites are open divides the demand afresh, so it may also move networks whose own site is still open.
- The emergency address has the usual lifetime.
- No two sites may share an address, and none may have the emergency site's. Names of sites and regions have 1 to 63 bytes.
- capacity.json has to give a whole number below 2^32 for every site and region, and for each service, just its sites and every region. It and maintenance.json are refused as a whole if they name an unknown site, region or service, or a service at a site where it doesn't run, but health.json isn't.
- health.json may have a name twice, comments and trailing commas. In its quoted text, a backslash that begins none of JSON's escapes stands for itself, so `"u\p"` isn't "up".
- A missing or broken file's last good contents stay in force, however old. Its stale line comes directly after an explanation's first, in the order health.json, capacity.json, maintenance.json. It gives the time when the file was first found unusable after it was last good, and comes and goes within a second.
- An answer can't be called back, so rule 3 needs a window to be in force the usual lifetime plus 5 seconds before it starts. One with less notice is still obeyed. It gets a short-notice line in the log, unless it has ended, the server started with it, or the previous schedule had a window with its site and start, for the whole site or for the same service, that hasn't yet ended. The line names a service's window as `kansas/tax`. As anywhere in the log, a site's name is quoted unless it's only ASCII letters, digits and `-_.:/`.
- The log has a line when a file's new contents come into force, and one when it breaks in a new way. SIGHUP has the three changing files read at once.
- The name servers have to be outside the zone, which has no fixed addresses.
- Other zones, other classes and zone transfers are refused. There's no TCP and no DNSSEC.
- Anyone may ask for an explanation, which shows health, demand and maintenance. It's never cached, and loses its last lines if it doesn't fit in the reply. It never loses its first line, a stale one or the `service tax` that follows those for a service's host: if those don't fit, which takes very long names and a small reply, the reply is marked as truncated and has no text. Beyond 200 a second in all, the text is "busy, ask again".
- A closer site is passed for the first of these reasons that applies: it doesn't run the service, has failed, has failed for the service, is out for maintenance, has no capacity, or is full.
- A datagram of over 4,096 bytes is dropped. A reply has at most 512 bytes, or up to 1,232 if the query allows it.
