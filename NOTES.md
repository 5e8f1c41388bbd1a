# Notes

## Open questions
- **What happens when demand is more than all the open sites can take?** The spec gives the emergency address "when all have failed", so it isn't used for overflow. Every open site is overloaded by the same factor instead. The alternative is to lock some networks out of the real sites for the whole surge, on the strength of a forecast.
- **Is the time an input?** It has to be, or maintenance could never move anyone. It counts only through which sites are out for maintenance.
- **What if the health monitor stops, or writes a broken file?** The last good report stays in force, however old it is. Expiring it would send everyone to the emergency site because a monitor failed. The price is that a site that fails meanwhile is still returned. A file that has a name twice counts as broken. The alternative is to take it, and count that site as failed.
- **How much notice does maintenance get?** An answer that has been given can't be called back. So rule 3 needs a window to be in maintenance.json at least the usual lifetime, and a few seconds, before it starts. A later one is still obeyed from then on, and nothing warns of it.
- **May some sites lack IPv6?** They may, and their networks get an empty AAAA answer. But RFC 7871, section 7.4, warns that a resolver may share an empty answer among all of its networks. The alternative is to refuse a topology in which only some sites have IPv6.
- **How is an odd subnet steered?** One that's larger than a /24 or /48 goes by its first, even if the rest is in another region. An IPv4 one that's written as IPv6 goes by `::/48`, so it may get another site than when it's written plainly. The alternatives are to go by the resolver's address, and to read it as IPv4.
- **Where does a region with no expected demand go?** To its nearest open site, even if that's full. The alternative is the nearest with room, which matters if the forecast is wrong.
- **Who may ask for an explanation?** Anyone, so a stranger can read health, demand and maintenance, and can use up the quota that operators share. The alternative is a list of allowed networks.

## Rules that must always hold
1. A visitor is never sent to a site that has failed.
2. A visitor gets the emergency address when no site is open, and only then.
3. No answer is still alive when its site's planned maintenance begins.
4. The same network gets the same site while the inputs are unchanged, even after a restart or from a second server.
5. No site is given more than its capacity while the open sites together have enough, and no demand is left out.
6. A region is sent to a farther site only when every closer one is full or closed.
7. No datagram, and no broken update of a file, stops the server from answering.

## Other rules
- All of the zone's hosts are steered alike, and share the sites' capacity.
- A network's A and AAAA answers name one site. If that site has no IPv6 address, the AAAA answer is empty, and has the A answer's lifetime.
- A listed block can't be smaller than a /24 or a /48. A query's subnet that's larger is treated as its first /24 or /48, and one of length 0 is ignored.
- An IPv4 subnet that's written as IPv6 (`::ffff:10.2.3.0/120`) is steered as the IPv6 network `::/48`.
- Distances are whole kilometers. A tie goes to the region, and then the site, that's listed first.
- A region with no expected demand gets its nearest open site, even if that's full.
- A change in which sites are open divides the demand afresh, so it may also move networks whose own site is still open.
- The emergency address has the usual lifetime.
- No two sites may share an address, and none may have the emergency site's. Names of sites and regions have 1 to 63 bytes.
- capacity.json has to give a whole number below 2^32 for every site and region. It and maintenance.json are refused if they name an unknown one, but health.json isn't.
- health.json is broken only if it isn't one whole object, or has a name twice. It may have NaN, bytes that aren't UTF-8, comments and trailing commas.
- The log has a line when a file's new contents come into force, and one when it breaks in a new way. SIGHUP has the three changing files read at once.
- The name servers have to be outside the zone, which has no fixed addresses.
- Other zones, other classes and zone transfers are refused. There's no TCP and no DNSSEC.
- Anyone may ask for an explanation, which shows health, demand and maintenance. It's never cached, and loses its last lines if it doesn't fit in the reply. Beyond 200 a second in all, the text is "busy, ask again".
- A datagram of over 4,096 bytes is dropped. A reply has at most 512 bytes, or up to 1,232 if the query allows it.
