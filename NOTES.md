# Notes

## Open questions
- **Should the rest of `::/48` keep a scope of 48?** That block holds `::ffff:0:0/96`. So a resolver that has an answer for a subnet such as `::1/128` may reuse it for IPv4 subnets that it writes as IPv6. No real visitor has such an address, and the scope is left as it was. The alternative is a scope of 128 there.

## Rules that must always hold
1. A visitor is never sent to a site that has failed. A site has failed if the health report has no entry for it, or any that isn't "up".
2. A visitor gets the emergency address when no site is open, and only then.
3. No answer is still alive when its site's planned maintenance begins.
4. The same network gets the same site while the inputs are unchanged, whichever way its subnet is written, and even after a restart or from a second server.
5. No site is given more than its capacity while the open sites together have enough, and no demand is left out.
6. A region is sent to a farther site only when every closer one is full or closed.
7. No datagram, and no broken update of a file, stops the server from answering.
8. An explanation has a stale line for just those files whose old contents are standing in for them.

## Other rules
- All of the zone's hosts are steered alike, and share the sites' capacity.
- An overload is shared among the open sites in proportion to their capacity, and never goes to the emergency site.
- The time is an input. It counts through which sites are in maintenance, or within 5 seconds of it.
- A network's A and AAAA answers name one site. Some sites may lack IPv6. Their AAAA answer is empty, and has the A answer's lifetime.
- A listed block can't be smaller than a /24 or a /48. A query's subnet that's larger is treated as its first /24 or /48, and one of length 0 is ignored.
- An IPv4 subnet that's written as IPv6 (`::ffff:10.2.3.0/120`) is steered and explained as the IPv4 one. It's repeated as it was sent, with a scope of 120. So `::ffff:0:0/96` is ignored as `0.0.0.0/0` is, though its scope is 120 too.
- Distances are whole kilometers. A tie goes to the region, and then the site, that's listed first.
- A region with no expected demand gets its nearest open site, even if that's full.
- A change in which sites are open divides the demand afresh, so it may also move networks whose own site is still open.
- The emergency address has the usual lifetime.
- No two sites may share an address, and none may have the emergency site's. Names of sites and regions have 1 to 63 bytes.
- capacity.json has to give a whole number below 2^32 for every site and region. It and maintenance.json are refused if they name an unknown one, but health.json isn't.
- health.json is broken only if it isn't one whole object. It may have a name twice, NaN, bytes that aren't UTF-8, comments and trailing commas.
- A missing or broken file's last good contents stay in force, however old. Its stale line comes directly after an explanation's first, in the order health.json, capacity.json, maintenance.json. It gives the time when the file was first found unusable after it was last good, and comes and goes within a second.
- An answer can't be called back, so rule 3 needs a window to be in force the usual lifetime plus 5 seconds before it starts. One with less notice is still obeyed. It gets a short-notice line in the log, unless it has ended, the previous schedule had a window with its site and start, or the server started with it. As anywhere in the log, a site's name is quoted unless it's only ASCII letters, digits and `-_.:/`.
- The log has a line when a file's new contents come into force, and one when it breaks in a new way. SIGHUP has the three changing files read at once.
- The name servers have to be outside the zone, which has no fixed addresses.
- Other zones, other classes and zone transfers are refused. There's no TCP and no DNSSEC.
- Anyone may ask for an explanation, which shows health, demand and maintenance. It's never cached, and loses its last lines if it doesn't fit in the reply. It never loses its first line or a stale one: if those don't fit, which takes very long names and a small reply, the reply is marked as truncated and has no text. Beyond 200 a second in all, the text is "busy, ask again".
- A datagram of over 4,096 bytes is dropped. A reply has at most 512 bytes, or up to 1,232 if the query allows it.
