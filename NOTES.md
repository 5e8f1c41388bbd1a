# Notes

## Open questions
- **What happens when demand is more than all the open sites can take?** The spec gives the emergency address "when all have failed", so it isn't used for overflow. Every open site is overloaded by the same factor instead. The alternative is to lock some networks out of the real sites for the whole surge, on the strength of a forecast.
- **Is the time an input?** It has to be, or maintenance could never move anyone. It counts only through which sites are out for maintenance.
- **What if the health monitor stops, or writes a broken file?** The last good report stays in force, however old it is. Expiring it would send everyone to the emergency site because a monitor failed. The price is that a site that fails meanwhile is still returned.

## Rules that must always hold
1. A visitor is never sent to a site that has failed.
2. A visitor gets the emergency address when no site is open, and only then.
3. No answer is still alive when its site's planned maintenance begins.
4. The same network gets the same site while the inputs are unchanged, even after a restart or from a second server.
5. No site is given more than its capacity while the open sites together have enough, and no demand is left out.
6. A region is sent to a farther site only when every closer one is full or closed.
7. No datagram, and no broken update of a file, stops the server from answering.
